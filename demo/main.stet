// Sends a message down a simulated cable that gets one wire wrong in every frame.

import quietwires { Bus, Switching }
import random

const message = "Quiet wires make good neighbors."

fn main() {
  show_tradeoff()

  bus = quietwires.plan(data_bits: 32, wire_budget: 64, table_budget: 1024)
  words = message.bytes.chunks(4).map(bytes => u64(bytes.load_le32(0)))
  var frames = bus.encode(words), noise = random.new(7)
  for frame in 0..words.size { bus.flip(edit frames, frame, noise.below(bus.wiring.wires)) }

  mended = bus.mend(frames)
  show_frames(bus, frames, mended.repairs)
  received = mended.words.flat_map(word => u32(word).le_bytes())
  Console.print("\nReceived: {received.utf8_lossy()}")

  comparison = bus.compare(words)
  Console.print("\n         wires  switches  opposed pairs  aligned pairs")
  show_switching("uncoded", comparison.uncoded)
  show_switching("coded", comparison.coded)
}

fn show_tradeoff() {
  Console.print("table bytes  wires  groups for 32 bits")
  for table_budget in [8, 32, 1024, 12_288, 196_608] {
    bus = quietwires.plan(data_bits: 32, wire_budget: 80, table_budget)
    sizes = bus.wiring.groups.map(group => "{group.bits}").join("+")
    Console.print("{cell(bus.codebook.table.size, 11)}{cell(bus.wiring.wires, 7)}  {sizes}")
  }
}

// Each frame here fits in one u64.
fn show_frames(bus: Bus, frames: [u64], repairs: [quietwires.Repair]) {
  Console.print("\nThe frames as they arrived (d data, | shield, C check, X the wrong wire):")
  Console.print(bus.wiring.diagram())
  for repair in repairs {
    var line = ""
    for wire in 0..bus.wiring.wires {
      is_high = (frames[repair.frame] >> wire) & 1 == 1
      line.push(if wire == repair.wire { 'X' } else if is_high { '1' } else { '.' })
    }

    Console.print("{line}  mended wire {repair.wire}")
  }
}

fn show_switching(name: Str, counts: Switching) {
  totals = cell(counts.wires, 7) + cell(counts.switches, 10)
  Console.print("{name.pad_end(7)}{totals}{cell(counts.opposed, 15)}{cell(counts.aligned, 15)}")
}

fn cell(number: Int, width: Size) -> Text { "{number}".pad_start(width) }
