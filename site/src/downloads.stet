// Hands the open budget to the person, in each of its forms.
import browser
import ./desk
import ./files
import ./writing/justification
import ./writing/labels
import ./writing/spreadsheet

// Excel only takes a file for UTF-8 if it begins with this.
const byte_order_mark = "\u{feff}"

pub fn budget() { download(files.write(desk.budget), ".budget.json") }

pub fn tables() {
  download(byte_order_mark + spreadsheet.as_csv(desk.tables, desk.budget), ".csv")
}

pub fn whole_justification() {
  text = justification.as_text(justification.all_periods(desk.budget), desk.tables, desk.budget)
  download(text, " justification.txt")
}

fn download(text: Str, ending: Str) {
  Files.download(File([text], labels.title(desk.budget) + ending))
}
