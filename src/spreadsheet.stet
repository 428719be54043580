// The download of an upload's packets, with their UTC times.
import csv
import server/exports
import server/http { Request, SignedIn }
import server/sheets
import server/store
import server/verbs { Verbs }
import ./access
import ./correlation { Correlation, Point }
import ./packets { Packet }
import ./state { database }

pub fn add_routes(edit router: http.Router<Text>) {
  // The limit covers writing the whole sheet, which takes several seconds for the largest file.
  router.with(http.Options { ..exports.long, cpu: 60s }, group => {
    group.stream("GET /clocks/:clock/uploads/:id/packets.csv", download)
  })
}

const headings: List<Text> = [
  "packet", "apid", "sequence", "coarse", "fine", "status", "utc", "point_coarse", "point_fine",
  "point_utc",
]

// The packets, the points and the leap seconds all come from one version of the data.
fn download(caller: SignedIn<Text>, edit out: http.Stream, clock: Str, id: Str) {
  (snapshot, viewer) = (database.state(), access.viewer_for(caller))

  // This is done once, here, since `sheets.send` may call its function for each chunk of the file.
  (upload_key, correlation) = store.read_state(copy snapshot, state => {
    (access.upload_key(state, viewer, clock, id), access.correlation(state, viewer, clock))
  })

  // No cell has text that a user wrote, so none can run as a formula.
  var sheet = csv.Writer.for_programs(',')
  sheet.write_row(headings)
  sheets.send(
    database.upload_folder().path,
    caller.id,
    exports.File { name: "packets.csv" },
    take sheet,
    snapshot,
    (state, rows) => {
      rows.of(state.batches.all().under(upload_key), ((_, _, _, first), stored, cells) => {
        for i, packet in viewer.open(stored).packets {
          cells.write_row(row_for(first + i + 1, packet, correlation))
        }
      })
    },
    () => database.members().get(caller.id) is some(member) and not member.disabled,
    edit out,
  )
}

// `number` is the packet's place in its file, from 1.
fn row_for(number: Int, packet: Packet, correlation: Correlation) -> List<Text> {
  identity: List<Text> = ["{number}", "{packet.apid}", "{packet.sequence}"]
  reading = packet.reading else return identity + ["", "", "no_clock", ""] + point_cells(none)
  (status, time, point): (Text, Text, Point?) = match correlation.convert(reading) {
    :timed(point, time) => ("ok", "{time}", point)
    :invalid => ("invalid", "", none)
    :no_point => ("no_point", "", none)
    :out_of_range(point) => ("out_of_range", "", point)
  }

  identity + ["{reading.coarse}", "{reading.fine}", status, time] + point_cells(point)
}

fn point_cells(used: Point?) -> List<Text> {
  point = used else return ["", "", ""]
  ["{point.reading.coarse}", "{point.reading.fine}", "{point.utc}"]
}
