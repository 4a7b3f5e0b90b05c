// The one shape of every note that points at a line, in either file.
import time { Date }
import ../dated_file { File }

pub data LineNote { file: File, line: Int, date: Date, remark: Remark }

// The cases are in the order of the list's paragraphs.
pub type Remark =
  | miscounted(marks: Size, singers: Size)
  | may_repeat(line: Int)  // That line is in the same file.
  | former_singer(name: Text, left_at: Int)
  | used_name(name: Text)
  | no_rehearsal(title: Text)
  | no_mark
  | nothing_to_make_up
  | nothing_to_excuse
  | first_ignored
