// How many uploads and downloads an analyst may have running at once.
import tasks
import server/scenarios { wait }
import ../main { with_server }
import ./steps { add_clock, add_station, packet_file, sheet_path, sign_up, upload }

test "a backlog of files can be sent all at once, and downloaded all at once" with scenarios {
  with_server(() => {
    ann = sign_up("ann")
    (clock, (station, _)) = (add_clock(ann), add_station(ann))
    slow = station.with_slow_body(10s).with_timeout(5m)
    uploaded = tasks.map_index(30, i => upload(slow, clock, packet_file([(i, 0)])))
    sheets = tasks.map_index(30, i => ann.get(sheet_path(clock, uploaded[i])))
    for i, sheet in sheets { expect sheet.body.lines()[1] == "1,100,0,{i},0,no_point,,,," }
  })
}

test "an analyst's ninth upload at once gets 429 after a minute, and nothing else is held up"
    with scenarios {
  with_server(() => {
    (ann, bo) = (sign_up("ann"), sign_up("bo"))
    (clock, (station, _)) = (add_clock(ann), add_station(ann))
    sheet = sheet_path(clock, upload(ann, clock, packet_file([(100, 0)])))
    replies = tasks.map_index(11, i => {
      file = packet_file([(i, 0)])
      if i < 8 {
        sender = if i < 4 { ann } else { station }
        return upload(sender.with_slow_body(90s).with_timeout(5m), clock, file)
      }

      wait(5s)
      match i {
        8 => upload(station, clock, file)
        9 => upload(bo.with_timeout(1s), add_clock(bo), file)
        else => ann.with_timeout(1s).get(sheet)
      }
    })

    expect replies.map(reply => reply.status()) == List.filled(8, 201) + [429, 201, 200]
    expect replies[8].header("retry-after") == "60"
    expect upload(station, clock, packet_file([(8, 0)])).status() == 201
  })
}
