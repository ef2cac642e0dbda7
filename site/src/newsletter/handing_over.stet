// The buttons that copy the honest table, or save it as a file.
import browser
import csv
import icons { Icon }
import widgets/toasts
import ../display
import ../shop
import ./clipboard
import ./printing { Printout }

// `notes` go under the table.
pub view HandOverButtons(notes: List<Text>) {
  <div class="row">
    <button on.click={copy_table(as_shown(notes))}>
      <Icon name={icons.clipboard_copy}/>"Copy the honest table"
    </button>
    <button on.click={download_table(as_shown(notes))}>
      <Icon name={icons.download}/>"Save it as CSV"
    </button>
  </div>
}

fn as_shown(notes: [Text]) -> Printout {
  Printout {
    sharing: shop.sharing,
    made: shop.made,
    grouping: display.grouping,
    base: display.base,
    notes,
  }
}

action copy_table(printout: Printout) {
  skip if running

  claim before Clipboard.write(text) {
    last printing.texts(printout) returned printed and text == clipboard.write(printed)
  }

  if await Clipboard.write(clipboard.write(printing.texts(printout))) {
    toasts.show("Copied. Paste it into a spreadsheet or a document.", kind: :success)
  } else {
    toasts.show("This browser wouldn't copy it. Save it as CSV instead.", kind: :error)
  }
}

fn download_table(printout: Printout) {
  claim before save_as_csv(printed) { last printing.texts(printout) returned printed }

  save_as_csv(printing.texts(printout))
}

fn save_as_csv(printed: List<List<Text>>) {
  var writer = csv.Writer.for_people(',')
  for row in printed { writer.write_row(row) }

  // Excel needs the mark at the start to read the file as UTF-8.
  Files.download(File(["\u{feff}{writer.take_text()}"], "honest-sprinkles.csv"))
}
