// The protocols that come with the page. They look like real ones, but nobody has validated them.
import ./protocol { BathMinutes, HandsMinutes, Protocol, Stage, Step }

const fixative_note = "Fume hood. Cut pieces to 1 mm or less."
const osmium_note = "Fume hood and double gloves. Keep dark, and use the osmium waste."
const dry_note = "Tissue dries in seconds from here on. Leave a film of fluid over it."
const cold_note = "Keep at 4 °C if it's left overnight."
const mould_note = "Orient each piece, and put a paper label in its mould."

pub fn all() -> List<Protocol> { [standard(), rapid(), acrylic()] }

pub fn standard() -> Protocol {
  Protocol {
    name: "Standard epoxy",
    steps: [
      overnight("2.5% glutaraldehyde", :fixation, 120, hands: 2, note: fixative_note),
      timed("Buffer rinse 1", :rinse, 10),
      overnight("Buffer rinse 2", :rinse, 10, note: cold_note),
      timed("1% osmium tetroxide", :osmium, 60, hands: 2, note: osmium_note),
      timed("Water rinse 1", :rinse, 10, hands: 2, note: "The spent osmium goes in its own waste."),
      timed("Water rinse 2", :rinse, 10),
      timed("1% uranyl acetate", :stain, 45, hands: 2, note: "Toxic and radioactive. Keep dark."),
      timed("50% ethanol", :dehydration, 10),
      overnight("70% ethanol", :dehydration, 10, note: cold_note),
      timed("90% ethanol", :dehydration, 10),
      timed("100% ethanol 1", :dehydration, 15, note: dry_note),
      timed("100% ethanol 2", :dehydration, 15),
      timed("Propylene oxide", :solvent, 15, hands: 2, note: "Fume hood. Highly flammable."),
      timed("1:2 resin and solvent", :resin, 90, hands: 2),
      Step {
        ..overnight(
          "2:1 resin and solvent",
          :resin,
          120,
          hands: 2,
          note: "Capped, on the rotator.",
        ),
        longest_hours: 24,
      },
      timed("Pure resin", :resin, 180, hands: 3),
      overnight("Moulds at 60 °C", :curing, 2880, hands: 10, note: mould_note),
    ],
  }
}

pub fn rapid() -> Protocol {
  Protocol {
    name: "Rapid biopsy",
    steps: [
      overnight("2.5% glutaraldehyde", :fixation, 30, hands: 2, note: fixative_note),
      overnight("Buffer rinse", :rinse, 5, note: cold_note),
      timed("1% osmium tetroxide", :osmium, 20, hands: 2, note: osmium_note),
      timed("Water rinse", :rinse, 5, hands: 2),
      overnight("70% ethanol", :dehydration, 5, note: cold_note),
      timed("100% ethanol", :dehydration, 10, note: dry_note),
      timed("Acetone", :solvent, 10),
      timed("1:1 resin and acetone", :resin, 30, hands: 2),
      timed("Pure resin", :resin, 45, hands: 2),
      overnight("Moulds at 70 °C", :curing, 720, hands: 8, note: mould_note),
    ],
  }
}

pub fn acrylic() -> Protocol {
  Protocol {
    name: "Acrylic for immunolabelling",
    steps: [
      timed("4% formaldehyde", :fixation, 60, hands: 2, note: fixative_note),
      timed("Glycine quench", :rinse, 15),
      overnight("Buffer rinse", :rinse, 10, note: cold_note),
      timed("50% ethanol", :dehydration, 15),
      timed("70% ethanol", :dehydration, 15),
      timed("90% ethanol", :dehydration, 15, note: dry_note),
      timed("1:1 acrylic and ethanol", :resin, 60, hands: 2),
      overnight("Pure acrylic 1", :resin, 480, hands: 2, note: cold_note),
      timed("Pure acrylic 2", :resin, 60, hands: 2),
      overnight("Capsules at 50 °C", :curing, 1440, hands: 10, note: "Fill to the brim, and seal."),
    ],
  }
}

fn timed(
  fluid: Str,
  stage: Stage,
  minutes: BathMinutes,
  hands: HandsMinutes = 1,
  note: Str = "",
) -> Step {
  Step { fluid, stage, minutes, hands_minutes: hands, note }
}

fn overnight(
  fluid: Str,
  stage: Stage,
  minutes: BathMinutes,
  hands: HandsMinutes = 1,
  note: Str = "",
) -> Step {
  Step { fluid, stage, minutes, hands_minutes: hands, note, is_safe_overnight: true }
}
