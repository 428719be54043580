// The download of an upload's packets, with their UTC times.
import csv
import server/http { Request, SignedIn }
import server/verbs { Verbs }
import ./access
import ./correlation { Point }
import ./downloads
import ./packets { Packet }
import ./route_options
import ./sessions
import ./state { batch_size, Upload, UploadKey }
import ./stored_points
import ./tolerance { Calibration }
import ./utc { Digits }

pub fn add_routes(edit router: http.Router<Text>) {
  router.with(route_options.heavy, group => {
    group.stream("GET /clocks/:clock/uploads/:id/packets.csv", download)
  })
}

const headings: List<Text> = [
  "packet", "apid", "sequence", "coarse", "fine", "status", "utc", "point_coarse", "point_fine",
  "point_utc",
]

// The query string. `digits` is how many decimals the `utc` column has.
data SheetQuery is http.Query { digits: Digits = 9 }

fn download(
  caller: SignedIn<Text>,
  edit out: http.Stream,
  request: Request,
  clock: Str,
  id: Str,
  query: SheetQuery,
) {
  // It sends the upload that was asked for, converted by that clock's own points.
  claim before send_rows(_, _, _, _, sent_key, sent, used, used_digits) {
    access.upload(_, _, clock, id) returned (sent_key, sent)
      and stored_points.calibration(_, _, clock) returned used
      and used_digits == query.digits
  }

  // The sheet is only taken as written if its rows were sent to the end.
  claim downloads.write_sheet never returned _ or send_rows returned _

  viewer = access.viewer_for(caller)
  downloads.send(
    caller,
    edit out,
    request,
    "packets.csv",
    headings,
    state => (
      access.upload(state, viewer, clock, id),
      stored_points.calibration(state, viewer, clock),
    ),
    (((key, upload), calibration), to, sheet) => {
      send_rows(edit to, edit sheet, caller, request, key, upload, calibration, query.digits)
    },
  )
}

// The packets never change, and are read a batch at a time, so that a slow client doesn't hold a
// view of the store.
fn send_rows(
  edit to: http.BodyWriter,
  edit sheet: csv.Writer,
  caller: SignedIn<Text>,
  request: Request,
  key: UploadKey,
  upload: Upload,
  calibration: Calibration,
  digits: Digits,
) {
  // Each of the upload's batches is written once, in order, and then sent.
  claim before write_rows(_, first, written, used, used_digits) {
    first == write_rows.calls.size * batch_size
      and access.batch(_, _, (key.0, key.1, key.2, first)) returned written
      and identical(used, calibration)
      and used_digits == digits
  }

  claim after write_rows returned _ { downloads.send_batch called }
  claim never uses csv.Writer.take_text except [downloads.send_batch]
  claim if succeeds {
    write_rows.calls.size == upload.packet_count.ceil_div(batch_size)
      and downloads.send_batch never failed
  }

  viewer = access.viewer_for(caller)
  for first in 0..upload.packet_count by batch_size {
    invariant first == write_rows.calls.size * batch_size
      and first < upload.packet_count + batch_size

    // If the upload is deleted meanwhile, this breaks off the response, and the client can tell.
    batch_key = (key.0, key.1, key.2, first)
    batch = sessions.read(caller, request, state => access.batch(state, viewer, batch_key))
    write_rows(edit sheet, first, batch, calibration, digits)

    // This checks the session too, as it does for every download. But a read that fails never gets
    // here, so only the read's own check keeps its 404 from a session that has ended.
    downloads.send_batch(edit to, edit sheet)
  }
}

// `first` is how many of the file's packets come before these.
fn write_rows(
  edit sheet: csv.Writer,
  first: Int,
  batch: [Packet],
  calibration: Calibration,
  digits: Digits,
) {
  // Each packet gets one row, in order.
  claim csv.Writer.write_row.calls.size == batch.size
  claim before csv.Writer.write_row(_, cells) {
    done = csv.Writer.write_row.calls.size
    done < batch.size and is_row(cells, first + done + 1, batch[done], calibration, digits)
  }

  for i, packet in batch {
    sheet.write_row(row_for(first + i + 1, packet, calibration, digits))
  }
}

// `number` is the packet's place in its file, from 1.
fn row_for(number: Int, packet: Packet, calibration: Calibration, digits: Digits) -> List<Text> {
  claim is_row(result, number, packet, calibration, digits)

  identity: List<Text> = ["{number}", "{packet.apid}", "{packet.sequence}"]
  reading = packet.reading else return identity + ["", "", "no_clock", ""] + point_cells(none)
  (status, time, point): (Text, Text, Point?) = match calibration.correlation.convert(reading) {
    :timed(point, time) => {
      rounded = calibration.correlation.leaps.round(time, digits)
      (
        if calibration.is_suspect(reading) { "suspect" } else { "ok" },
        rounded.text_with(digits),
        point,
      )
    }
    :invalid => ("invalid", "", none)
    :no_point => ("no_point", "", none)
    :out_of_range(point) => ("out_of_range", "", point)
  }

  identity + ["{reading.coarse}", "{reading.fine}", status, time] + point_cells(point)
}

fn point_cells(used: Point?) -> List<Text> {
  point = used else return ["", "", ""]
  ["{point.reading.coarse}", "{point.reading.fine}", "{point.utc}"]
}

// The rest of this file says what a row has to be. None of it runs.

spec fn is_row(
  cells: [Text],
  number: Int,
  packet: Packet,
  calibration: Calibration,
  digits: Digits,
) -> Bool {
  if cells.size != 10 { return false }
  if cells[0] != signed_decimal(number) { return false }
  if cells[1] != decimal(packet.apid) or cells[2] != decimal(packet.sequence) { return false }

  reading = packet.reading
    else return cells[3] == "" and cells[4] == "" and shows(cells, "no_clock", "", none)

  cells[3] == decimal(reading.coarse)
    and cells[4] == decimal(reading.fine)
    and match calibration.correlation.convert(reading) {
      :timed(point, time) => {
        written = calibration.correlation.leaps.round(time, digits).written(digits)
        shows(cells, if calibration.is_suspect(reading) { "suspect" } else { "ok" }, written, point)
      }
      :invalid => shows(cells, "invalid", "", none)
      :no_point => shows(cells, "no_point", "", none)
      :out_of_range(point) => shows(cells, "out_of_range", "", point)
    }
}

// Whether a row's last five cells have this status, time and point.
spec fn shows(cells: [Text], status: Str, time: [u8], used: Point?) -> Bool {
  cells.size == 10
    and cells[5] == status
    and cells[6] == time
    and if used is some(point) {
      cells[7] == decimal(point.reading.coarse)
        and cells[8] == decimal(point.reading.fine)
        and cells[9] == point.utc.written(9)
    } else {
      cells[7] == "" and cells[8] == "" and cells[9] == ""
    }
}
