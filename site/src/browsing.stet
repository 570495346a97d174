// Which folder and which document are open for a closer look.
import ./desk
import ./folders { Folder }

pub var folder: Folder? = none

// An id only means something in the run that it came from.
var chosen: (Int, Size)? = none

pub live document: Size? = if @chosen is some((run, id)) and run == desk.run_number {
  id
} else {
  none
}

pub fn open_document(id: Size) { @chosen = (desk.run_number, id) }

pub fn close_document() { @chosen = none }

pub fn open_folder(wanted: Folder) { @folder = wanted }

pub fn close_folder() { @folder = none }
