// A link that lets a friend try the same glass in the same window.
import url { Param }
import ./commissions { Place }

// The page deals its glass from these seeds, so any game can be sent.
pub const largest_seed = 999_999_999

pub data Link { place: Place, seed: Int }

pub type Request = nothing | unreadable | open(Link)

// Links that have been sent rely on these words, so they mustn't follow a change of name.
table word_for(place: Place) -> Str {
  :porch      => "porch"
  :chapel     => "chapel"
  :library    => "library"
  :transept   => "transept"
  :west_front => "great-rose"
}

// What follows the address's question mark.
pub fn Link.query(self) -> Text {
  url.build_query([
    Param { name: "window", value: word_for(@place) },
    Param { name: "glass", value: "{@seed}" },
  ])
}

pub fn request_in(query: Str) -> Request {
  request_for(url.find_param(query, "window"), url.find_param(query, "glass"))
}

fn request_for(window: Text?, glass: Text?) -> Request {
  claim (result == :nothing) == (window is none and glass is none)

  // A link is opened just when it has a window's word, and a seed that's in digits alone.
  claim every link: Link {
    (result == :open(link))
      == (window == word_for(link.place)
        and glass is some(digits)
        and digits.size > 0
        and (every digit in digits.bytes { '0' <= digit <= '9' })
        and value_of_digits(digits, 10) == link.seed
        and link.seed <= 999_999_999)
  }

  if window is none and glass is none { return :nothing }
  place = Place.all.first_where(it => window == word_for(it)) else return :unreadable
  seed = glass?.parse_digits_max(10, largest_seed) else return :unreadable
  :open(Link { place, seed })
}

// The friend's page reads the very window and glass that were sent.
pub proof fn a_link_reads_back(link: Link) {
  require 0 <= link.seed <= largest_seed
  claim request_in(link.query()) == :open(link)
}
