// Records to start from. Heron is a 64-bit machine, and Wren is a 32-bit one.
import ./field { Count, Field, Shape }
import ./kind { Kind, shapes_of }
import ./machine { Machine }
import ./pair { Pair }
import ./record { Record }

pub table Sample | title: Str {
  connection     | "A connection, full of holes"
  packet_queue   | "A queue with a lock on its own line"
  sensor_frame   | "A frame that the machines disagree on"
  blank          | "An empty record"
}

pub fn Sample.record(self) -> Record {
  match self {
    :connection => record_of("connection", 2, [
      quiet("links", Kind.pointer.shapes(), count: 2),
      busy("refs", Kind.u32.shapes()),
      quiet("state", Kind.u8.shapes()),
      busy("last_seen", Kind.u64.shapes()),
      quiet("ports", Kind.u16.shapes(), count: 2),
      quiet("owner", Kind.pointer.shapes()),
      quiet("flags", Kind.u8.shapes()),
      busy("address", Kind.u32.shapes(), count: 4),
      quiet("ttl", Kind.u8.shapes()),
      busy("sent", Kind.u64.shapes()),
      quiet("window", Kind.u16.shapes()),
      quiet("route", Kind.pointer.shapes()),
    ])
    :packet_queue => record_of("packet_queue", 1, [
      quiet("ops", Kind.pointer.shapes()),
      busy("lock", shapes_of((64, 64), (32, 32))),
      quiet("mode", Kind.u8.shapes()),
      busy("cursors", Kind.u64.shapes(), count: 2),
      quiet("label", Kind.u8.shapes(), count: 21),
      quiet("ring", Kind.pointer.shapes(), count: 32),
      busy("drops", Kind.u32.shapes()),
    ])
    :sensor_frame => record_of("sensor_frame", 1, [
      quiet("tag", Kind.u16.shapes()),
      busy("reading", shapes_of((10, 16), (10, 4))),
      quiet("unit", shapes_of((1, 1), (4, 4))),
      busy("stamp", Kind.u64.shapes()),
      quiet("gain", shapes_of((4, 4), (2, 2))),
      quiet("crc", shapes_of((2, 2), (4, 4))),
    ])
    :blank => record_of("record", 0, [])
  }
}

fn quiet(name: Str, shapes: Pair<Shape>, count: Count = 1) -> Field {
  Field { id: 0, name, shapes, count }
}

fn busy(name: Str, shapes: Pair<Shape>, count: Count = 1) -> Field {
  Field { id: 0, name, shapes, count, is_busy: true }
}

fn record_of(name: Str, fixed: Size, fields: [Field]) -> Record {
  machines = Pair {
    left: Machine { name: "Heron", line_size: 64, page_size: 8192 },
    right: Machine { name: "Wren", line_size: 32, page_size: 4096 },
  }

  numbered = List.filled_by(fields.size, id => Field { ..fields[id], id })
  Record { name, fields: numbered, fixed, machines, copies: 1_000_000 }
}
