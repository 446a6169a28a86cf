// What several of these files use to write a request and get its verdict.

import /carrierfit { Verdict, fit }
import /compile { compile }
import /rules { Carrier }

// Returns a sheet's lines for each number below `count`, which takes the place of each *.
pub fn repeated(count: Int, lines: Str) -> Text {
  List.filled_by(count, i => lines.replace("*", "{i}")).join("\n") + "\n"
}

// Returns carriers of one power, each at a frequency of its own.
pub fn spread(count: Int, power_mw: u32, first_khz: Int = 110) -> List<Carrier> {
  List.filled_by(count, i => Carrier { center_khz: u32(first_khz + i), width_khz: 2, power_mw })
}

pub fn verdict(sheet: Str, carriers: [Carrier], max_steps: u64) -> Verdict {
  fit(compile(sheet), carriers, max_steps).verdict
}
