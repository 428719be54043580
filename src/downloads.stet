// What every download of a CSV file does: it waits its turn, reads what it needs, and sends its
// headings and then its rows, a batch at a time.
import csv
import error
import server/http { BodyWriter, Request, SignedIn }
import server/sheets
import ./sessions
import ./state { State }
import ./transfers

// Sends a download, whose route needs `route_options.heavy`.
// - `look` reads the clock, its points and the leap seconds just once, so that every row agrees.
// - `fill` has to call `send_batch` at least once, since the headings go with the first batch.
pub inline fn send<T: Copy + Owned>(
  caller: SignedIn<Text>,
  edit out: http.Stream,
  request: Request,
  file_name: Str,
  headings: [Text],
  look: fn(State) -> T fails error.Error,
  fill: fn(T, edit BodyWriter, edit csv.Writer) fails error.Error,
) {
  transfers.in_turn(caller, :download, () => {
    found = sessions.read(caller, request, look)

    // No cell has text that a user wrote, so none can run as a formula.
    var sheet = csv.Writer.for_programs(',')
    out.send_with(sheets.download(file_name, copy sheet), to => {
      // Only a failure breaks off the response, so hiding one would leave a short sheet that looked
      // whole.
      claim if succeeds { write_sheet returned _ }

      write_sheet(edit sheet, headings, started => fill(found, edit to, edit started))
    })
  })
}

// A claim can't name the calls of `fill`, so the one above names this. Each download's own claim
// links it to the function that sends its rows.
fn write_sheet(
  edit sheet: csv.Writer,
  headings: [Text],
  fill: fn(edit csv.Writer) fails error.Error,
) {
  sheet.write_row(headings)
  fill(edit sheet)
}

// Sends the rows that have been written since the last batch.
pub fn send_batch(edit to: BodyWriter, edit sheet: csv.Writer) {
  // Each batch gets its own check that the session hasn't ended, and is sent as it was written.
  claim before BodyWriter.add(_, sent) {
    last BodyWriter.still_signed_in returned :yes
      and last csv.Writer.take_text returned text
      and text == sent
  }

  claim BodyWriter.add.calls.size <= 1 and csv.Writer.take_text.calls.size <= 1
  claim if succeeds { BodyWriter.add returned _ }

  sessions.check_download(edit to)
  to.add(sheet.take_text())
}
