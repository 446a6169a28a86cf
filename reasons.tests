import ./compile { compile }
import ./rules { Carrier }

// Explains a request to a radio whose paths A and B overlap from 150 to 200 kHz.
fn reasons_for(limits: Str, carriers: [Carrier], steps: u64 = 10_000) -> List<Reason> {
  var steps_left = steps
  sheet = compile("product P\npath A 100 to 200 kHz\npath B 150 to 300 kHz\n{limits}")
  explain(Problem { paths: sheet.paths, limits: sheet.limits, carriers }, edit steps_left)
}

fn carrier(
  center_khz: u32,
  width_khz: u32 = 10,
  power_mw: u32 = 1,
  take pins: List<Int> = [],
) -> Carrier {
  Carrier { center_khz, width_khz, power_mw, pins }
}

test "a carrier that no one path covers is out of range" {
  expect reasons_for("", [carrier(120), carrier(175, 51)]) == [
    Reason {
      cause: :out_of_range,
      carriers: [1],
      limits: [],
      message: "carrier 2 needs 149.5 to 200.5 kHz, which no path covers",
    },
  ]
  expect reasons_for("", [carrier(0, 1)])[0].message
    == "carrier 1 needs -0.5 to 0.5 kHz, which no path covers"
}

test "a pin to the wrong path is named" {
  expect reasons_for("", [carrier(250, pins: [0])]) == [
    Reason {
      cause: :outside_pinned_path(0),
      carriers: [0],
      limits: [],
      message: "carrier 1 needs 245 to 255 kHz, but is pinned to path A, which covers 100 to 200 kHz",
    },
  ]
}

test "an overloaded limit is blamed on the carriers that can't avoid it" {
  carriers = [carrier(120, 10, 30), carrier(175, 10, 30), carrier(175, 10, 11, pins: [0])]
  expect reasons_for("amplifier PB 40 mW on B\namplifier PA 40 mW on A", carriers) == [
    Reason {
      cause: :over_limit(Excess { needed: 41, budget: 40 }),
      carriers: [0, 2],
      limits: [1],
      message: "amplifier PA allows 40 mW, but would need 41 mW for carriers 1 and 3 (pinned to A)",
    },
  ]
}

test "every reason that needs no search is given at once" {
  limits = "span S 100 kHz on A B\nslots DSP 1 of 10 kHz on B\nslots streams 3 on A B"
  carriers = [carrier(110), carrier(900), carrier(250, 21), carrier(175)]
  expect reasons_for(limits, carriers).map(reason => reason.message) == [
    "carrier 2 needs 895 to 905 kHz, which no path covers",
    "span S allows 100 kHz, but would need 156 kHz for carriers 1, 3 and 4",
    "slot pool DSP allows 1 slot, but would need 3 slots for carrier 3",
  ]
}

test "limits that only block a request together are a conflict" {
  carriers = [carrier(175, 10, 25), carrier(175, 10, 25)]
  expect reasons_for("amplifier PA 40 mW on A\nspan S 5 kHz on B", carriers) == [
    Reason {
      cause: :conflict,
      carriers: [0, 1],
      limits: [0, 1],
      message: "every way to place carriers 1 and 2 breaks amplifier PA (40 mW) or span S (5 kHz)",
    },
  ]
}

test "carriers that can't be kept apart are a conflict, even on one antenna" {
  expect reasons_for("antenna X 3 kHz on A B", [carrier(120), carrier(250), carrier(132)]) == [
    Reason {
      cause: :conflict,
      carriers: [0, 2],
      limits: [0],
      message: "every way to place carriers 1 and 3 breaks antenna X (3 kHz gap)",
    },
  ]
}

test "a conflict leaves out the carriers and limits that play no part" {
  limits = "slots S 9 on A B\namplifier PA 40 mW on A\nspan W 99 kHz on B\namplifier PB 40 mW on B"
  carriers = [carrier(175, 10, 25), carrier(120), carrier(250, 10, 25), carrier(175, 10, 25)]
  [reason] = reasons_for(limits, carriers) else panic("one reason")
  expect reason.cause == :conflict and reason.carriers == [0, 2, 3] and reason.limits == [1, 3]

  // With no steps to spare, it's still true, and says that it may be too broad.
  [broad] = reasons_for(limits, carriers, steps: 0) else panic("one reason")
  expect broad.cause == :broad_conflict
  expect broad.carriers == [0, 1, 2, 3] and broad.limits == [0, 1, 2, 3]
}
