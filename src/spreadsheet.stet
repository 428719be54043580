// The download of an upload's packets, with their UTC times.
import csv
import error
import server/http { Request, SignedIn }
import server/sheets
import server/verbs { Verbs }
import ./access
import ./correlation { Correlation, Point }
import ./packets { Packet }
import ./state { batch_size, database }

pub fn add_routes(edit router: http.Router<Text>) {
  // Reading the most points that a clock can have takes longer than the usual limit on CPU time.
  router.with(http.Options { cpu: 5s }, group => {
    group.stream("GET /clocks/:clock/uploads/:id/packets.csv", download)
  })
}

const headings: List<Text> = [
  "packet", "apid", "sequence", "coarse", "fine", "status", "utc", "point_coarse", "point_fine",
  "point_utc",
]

// The points and leap seconds are read once, so every row agrees. The packets never change, and are
// read a batch at a time, so that a slow client doesn't hold a view of the store.
fn download(caller: SignedIn<Text>, edit out: http.Stream, request: Request, clock: Str, id: Str) {
  viewer = access.viewer_for(caller)
  ((key, upload), correlation) = database.read(request, state => {
    (access.upload(state, viewer, clock, id), access.correlation(state, viewer, clock))
  })

  // No cell has text that a user wrote, so none can run as a formula.
  var sheet = csv.Writer.for_programs(',')
  out.send_with(sheets.download("packets.csv", copy sheet), to => {
    sheet.write_row(headings)
    for first in 0..upload.packet_count by batch_size {
      // If the upload is deleted meanwhile, this breaks off the response, and the client can tell.
      batch = database.read(request, state => {
        viewer.open(error.found(state.batches.get((key.0, key.1, key.2, first))))
      })

      for i, packet in batch.packets {
        sheet.write_row(row_for(first + i + 1, packet, correlation))
      }

      to.add(sheet.take_text())
    }
  })
}

// `number` is the packet's place in its file, from 1.
fn row_for(number: Int, packet: Packet, correlation: Correlation) -> List<Text> {
  identity: List<Text> = ["{number}", "{packet.apid}", "{packet.sequence}"]
  reading = packet.reading else return identity + ["", "", "no_clock", ""] + point_cells(none)
  (status, time, point): (Text, Text, Point?) = match correlation.convert(reading) {
    :timed(point, time) => ("ok", "{time}", point)
    :invalid => ("invalid", "", none)
    :no_point => ("no_point", "", none)
    :out_of_range(point) => ("out_of_range", "", point)
  }

  identity + ["{reading.coarse}", "{reading.fine}", status, time] + point_cells(point)
}

fn point_cells(used: Point?) -> List<Text> {
  point = used else return ["", "", ""]
  ["{point.reading.coarse}", "{point.reading.fine}", "{point.utc}"]
}
