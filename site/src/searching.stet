// The search that's in the search box, whose answer follows the pile.
import ./desk
import ./folders { Folder }
import ./search { Answer, Search }

pub var current = Search {}

// This is none until there's a word to look for.
pub live answer: Answer? = if @current.has_words() {
  search.answer(desk.pile, @current)
} else {
  none
}

pub live hits = Set.of(@answer?.hits else [])

pub fn leaves_out(folder: Folder) -> Bool {
  @answer is not none and not @current.scope().has(folder)
}

pub fn set_query(query: Str) { @current.query = query }

pub fn set_folders(take chosen: List<Folder>) { @current.folders = chosen }

pub fn open(take wanted: Search) { @current = wanted }

pub fn clear() { @current = Search {} }
