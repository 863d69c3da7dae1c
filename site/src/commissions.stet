// The five windows that the player is asked to examine, from the easiest to the hardest.
import json { Json }
import ./glass { Hue }
import ./light { Level }
import ./parting { Pair }
import ./tracery { Style }

// `west_front` is the Great Rose. Saves hold these names, so they can't change.
pub type Place = porch | chapel | library | transept | west_front
pub Place is Json

pub data Commission {
  name: Text,
  story: Text,
  // A window is a rose, with one color to each ring. The innermost ring is first.
  rings: List<Hue>,
  panes_per_ring: Size,
  style: Style,
  // The original glaziers come first, and then each restorer.
  workshops: List<Text>,
  // The ledger has lost its pages on this many of the latest restorers.
  lost_pages: Size = 0,
  lamp_limit: Size,
  // A shutter is jammed at each of these levels. Which ones changes from deal to deal.
  jams: List<Level> = [],
  // If this is true, no lamp with a single band fully raised separates every pair of workshops,
  // though it may part them on the meter. Beside a leak, a partly raised band may separate them.
  needs_mixing: Bool = true,
}

pub fn Place.commission(self) -> Commission {
  match self {
    :porch => Commission {
      name: "Porch",
      story: "Two restorers mended this rose so well that daylight can't show where. Build a lamp that can.",
      rings: [:gold, :ruby, :cobalt],
      panes_per_ring: 6,
      style: Style { arch: :pointed },
      workshops: ["The first glaziers, 1310", "Abel Thorne, 1782", "Marsh & Daughter, 1904"],
      lamp_limit: 3,
      needs_mixing: false,
    }
    :chapel => Commission {
      name: "Chapel",
      story: "Two gales, two repairs, and oil for just two lamps. One band alone won't do it.",
      rings: [:ruby, :gold, :emerald],
      panes_per_ring: 7,
      style: Style { arch: :pointed, twist: 0.55 },
      workshops: ["The first glaziers, 1385", "Widow Pell, 1704", "Okoro Studio, 1988"],
      lamp_limit: 2,
      jams: [0],
    }
    :library => Commission {
      name: "Library",
      story: "Three restorers have been at this star, and mice have been at the ledger.",
      rings: [:gold, :cobalt, :amethyst],
      panes_per_ring: 8,
      style: Style { arch: :straight },
      workshops: [
        "The first glaziers, 1450",
        "Jan de Wilde, 1661",
        "Hartley Brothers, 1849",
        "Ines Carvalho, 1952",
      ],
      lost_pages: 1,
      lamp_limit: 3,
      jams: [0, 0],
    }
    :transept => Commission {
      name: "Transept",
      story: "The lantern was dropped on the stairs, and one shutter leaks into every lamp.",
      rings: [:emerald, :amethyst, :gold],
      panes_per_ring: 9,
      style: Style { arch: :ogee },
      workshops: [
        "The first glaziers, 1262",
        "Brother Anselm, 1511",
        "Lowe & Sons, 1876",
        "Mira Novak, 1947",
      ],
      lamp_limit: 2,
      jams: [2],
    }
    :west_front => Commission {
      name: "Great Rose",
      story: "Eight centuries of fire, hail and war, and every repair a perfect match.",
      rings: [:gold, :ruby, :emerald, :cobalt],
      panes_per_ring: 8,
      style: Style { arch: :rounded },
      workshops: [
        "The first glaziers, 1225",
        "Guillaume Roux, 1480",
        "The Chapter's own, 1729",
        "Atelier Marchand, 1861",
        "Sato & Lind, 1950",
      ],
      lost_pages: 1,
      lamp_limit: 3,
      jams: [0, 2],
    }
  }
}

pub fn Place.next(self) -> Place? { Place.all.get(Int(self) + 1) }

pub fn Commission.has_page_on(self, workshop: Int) -> Bool {
  workshop < @workshops.size - @lost_pages
}

// A workshop's name without its year, for where the ledger's heading would be too long.
pub fn Commission.name_of(self, workshop: Int) -> Str { @workshops[workshop].cut_last(',').0 }

pub fn Commission.pair_name(self, pair: Pair) -> Text {
  "{@name_of(pair.one)} and {@name_of(pair.other)}"
}

// Panes are numbered around each ring in turn, so this gives a name such as "Ruby 3".
pub fn Commission.pane_name(self, pane: Int) -> Text {
  "{@rings[pane / @panes_per_ring].label} {pane % @panes_per_ring + 1}"
}
