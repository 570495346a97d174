// The reporters who are waiting on the trove, each with a saved search and a deadline.
import ./search { Search }

// The minutes from the start of the work, on Monday at 08:00, to a deadline.
pub type Due = Int where it > 0

pub data Reporter {
  key name: Text,
  country: Text,
  question: Text,
  due: Due,
  due_in_practice: Due,
  search: Search,
}

pub const all: List<Reporter> = [
  Reporter {
    name: "Inês",
    country: "Portugal",
    question: "Who is buying ships for a dollar?",
    due: 15 * 60 + 30,
    due_in_practice: 10,
    search: Search {
      query: "Halcyon",
      folders: [:lisbon_files, :finance, :lisbon_mail, :panama_notary],
    },
  },
  Reporter {
    name: "Moussa",
    country: "Senegal",
    question: "What killed the fish last spring?",
    due: 9 * 60,
    due_in_practice: 5,
    search: Search { query: "sludge reef", folders: [:dakar_permits, :fleet, :dakar_server] },
  },
  Reporter {
    name: "Katrin",
    country: "Germany",
    question: "Were harbor officials bribed?",
    due: 14 * 60 + 30,
    due_in_practice: 12,
    search: Search { query: "consulting fee", folders: [:chairman, :hamburg_server, :laptops] },
  },
  Reporter {
    name: "Lucía",
    country: "Panama",
    question: "My source says it’s behind a password.",
    due: 11 * 60,
    due_in_practice: 20,
    search: Search { query: "Nightjar", folders: [:finance, :panama_mail, :legal] },
  },
  Reporter {
    name: "Tom",
    country: "Britain",
    question: "Can I print that he isn’t in there?",
    due: 17 * 60,
    due_in_practice: 30,
    search: Search { query: "Senator Quill" },
  },
]
