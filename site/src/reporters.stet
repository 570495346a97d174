// The reporters who are waiting on the trove, each with a saved search.
import ./search { Search }

pub data Reporter { key name: Text, country: Text, question: Text, search: Search }

pub const all: List<Reporter> = [
  Reporter {
    name: "Inês",
    country: "Portugal",
    question: "Who is buying ships for a dollar?",
    search: Search {
      query: "Halcyon",
      folders: [:lisbon_files, :finance, :lisbon_mail, :panama_notary],
    },
  },
  Reporter {
    name: "Moussa",
    country: "Senegal",
    question: "What killed the fish last spring?",
    search: Search { query: "sludge reef", folders: [:dakar_permits, :fleet, :dakar_server] },
  },
  Reporter {
    name: "Katrin",
    country: "Germany",
    question: "Were harbor officials bribed?",
    search: Search { query: "consulting fee", folders: [:chairman, :hamburg_server, :laptops] },
  },
  Reporter {
    name: "Lucía",
    country: "Panama",
    question: "My source says it’s behind a password.",
    search: Search { query: "Nightjar", folders: [:finance, :panama_mail, :legal] },
  },
  Reporter {
    name: "Tom",
    country: "Britain",
    question: "Can I print that he isn’t in there?",
    search: Search { query: "Senator Quill" },
  },
]
