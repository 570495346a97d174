// The sentences that the made-up documents are written from. Each is in English, Portuguese,
// Spanish, French and German, which is the order of `Language`. SHIP, PORT and SUM are blanks.

pub type Phrase = List<Text>

pub const ships: List<Text> = ["Albatross", "Boreal", "Calypso", "Dorado", "Estrela", "Fulmar"]
pub const ports: List<Text> = ["Rotterdam", "Santos", "Lagos", "Bilbao", "Durban", "Mombasa"]

pub const people: List<Text> = [
  "voss", "rios", "keller", "ndiaye", "matos", "hale", "brandt", "sow",
]

// These are for the names of files.
pub const topics: List<Phrase> = [
  ["invoice", "fatura", "factura", "facture", "rechnung"],
  ["contract", "contrato", "contrato", "contrat", "vertrag"],
  ["minutes", "ata", "acta", "compte-rendu", "protokoll"],
  ["cargo", "carga", "carga", "cargaison", "fracht"],
  ["report", "relatório", "informe", "rapport", "bericht"],
  ["crew", "tripulação", "tripulación", "équipage", "besatzung"],
  ["permit", "licença", "permiso", "permis", "genehmigung"],
  ["accounts", "contas", "cuentas", "comptes", "konten"],
]

pub const routine: List<Phrase> = [
  [
    "The SHIP will reach PORT two days late.",
    "O SHIP chegará a PORT com dois dias de atraso.",
    "El SHIP llegará a PORT con dos días de retraso.",
    "Le SHIP arrivera à PORT avec deux jours de retard.",
    "Die SHIP erreicht PORT zwei Tage später.",
  ],
  [
    "Please approve SUM dollars for fuel.",
    "Por favor, aprove SUM dólares para combustível.",
    "Por favor, apruebe SUM dólares para combustible.",
    "Merci d’approuver SUM dollars pour le carburant.",
    "Bitte genehmigen Sie SUM Dollar für Treibstoff.",
  ],
  [
    "The crew of the SHIP has not been paid since March.",
    "A tripulação do SHIP não é paga desde março.",
    "La tripulación del SHIP no cobra desde marzo.",
    "L’équipage du SHIP n’est plus payé depuis mars.",
    "Die Besatzung der SHIP wurde seit März nicht bezahlt.",
  ],
  [
    "Customs in PORT wants the papers again.",
    "A alfândega de PORT quer os papéis outra vez.",
    "La aduana de PORT pide los papeles otra vez.",
    "La douane de PORT redemande les papiers.",
    "Der Zoll in PORT will die Papiere noch einmal.",
  ],
  [
    "The insurance for the SHIP was renewed at SUM dollars.",
    "O seguro do SHIP foi renovado por SUM dólares.",
    "El seguro del SHIP se renovó por SUM dólares.",
    "L’assurance du SHIP a été renouvelée pour SUM dollars.",
    "Die Versicherung der SHIP wurde für SUM Dollar verlängert.",
  ],
  [
    "The board will meet in PORT next month.",
    "A administração reúne-se em PORT no próximo mês.",
    "La junta se reunirá en PORT el mes que viene.",
    "Le conseil se réunira à PORT le mois prochain.",
    "Der Vorstand tagt nächsten Monat in PORT.",
  ],
  [
    "The inspector found rust in the hold of the SHIP.",
    "O inspetor encontrou ferrugem no porão do SHIP.",
    "El inspector encontró óxido en la bodega del SHIP.",
    "L’inspecteur a trouvé de la rouille dans la cale du SHIP.",
    "Der Prüfer fand Rost im Laderaum der SHIP.",
  ],
  [
    "The coffee machine in the PORT office is broken again.",
    "A máquina de café do escritório de PORT avariou outra vez.",
    "La cafetera de la oficina de PORT se ha vuelto a romper.",
    "La machine à café du bureau de PORT est encore en panne.",
    "Die Kaffeemaschine im Büro in PORT ist wieder kaputt.",
  ],
]

// These are scattered thinly among the routine sentences, for the reporters to find.
pub const leads: List<Phrase> = [
  [
    "Halcyon Holdings will buy the SHIP for one dollar.",
    "A Halcyon Holdings comprará o SHIP por um dólar.",
    "Halcyon Holdings comprará el SHIP por un dólar.",
    "Halcyon Holdings achètera le SHIP pour un dollar.",
    "Halcyon Holdings kauft die SHIP für einen Dollar.",
  ],
  [
    "Nobody in PORT may learn who owns Halcyon.",
    "Ninguém em PORT pode saber quem é o dono da Halcyon.",
    "Nadie en PORT debe saber quién es el dueño de Halcyon.",
    "Personne à PORT ne doit savoir à qui appartient Halcyon.",
    "Niemand in PORT darf erfahren, wem Halcyon gehört.",
  ],
  [
    "Book the SUM dollars for the harbor master as a consulting fee.",
    "Registe os SUM dólares do capitão do porto como consultoria.",
    "Anote los SUM dólares del capitán del puerto como consultoría.",
    "Passez les SUM dollars du capitaine du port en honoraires de conseil.",
    "Buchen Sie die SUM Dollar für den Hafenmeister als Beraterhonorar.",
  ],
  [
    "The SHIP dumped its sludge at night, near the reef.",
    "O SHIP despejou as lamas de noite, perto do recife.",
    "El SHIP vertió los lodos de noche, cerca del arrecife.",
    "Le SHIP a déversé ses boues de nuit, près du récif.",
    "Die SHIP hat ihren Ölschlamm nachts nahe dem Riff verklappt.",
  ],
]
