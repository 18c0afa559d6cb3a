// A challenge travels after the # of a link, which no server sees. It holds a ticket and a layout,
// and no length, so there's nothing in it that has to be taken on trust.
import codec
import json { Json }
import ./judge { can_fill }
import ./network { Cut, Junction, Network }
import ./slip { Flaw, Slip }

const prefix = "challenge-"

// The cuts go without their fields' names, which keeps a link short enough for a chat message.
data Message { slip: Slip, junctions: List<Junction>, cuts: List<(Int, Int, Int, Int, F64)> }
Message is Json

pub type BadLink = unreadable | flawed(Flaw) | unfilled

pub fn BadLink.reason(self) -> Text {
  match self {
    :unreadable => "This link can't be read. Part of it may be missing, so ask for it again."
    :flawed(flaw) => "This link's ticket breaks the limits. {flaw.rule}"
    :unfilled => "The layout in this link doesn't fill its ticket."
  }
}

pub type Challenge { pub readonly slip: Slip, pub readonly layout: Network }
  claim @slip.flaw() is none
  claim can_fill(@layout, @slip.slab(), @slip.ticket())

pub fn fragment_for(slip: Slip, layout: Network) -> Text {
  cuts = layout.cuts.map(cut => (cut.from, cut.to, cut.left, cut.right, cut.bow))
  prefix + codec.base64_url(json.encode(Message { slip, junctions: layout.junctions, cuts }))
}

// This is true however early the link was cut off.
pub fn is_in(fragment: Str) -> Bool {
  fragment.starts_with(prefix) or (fragment != "" and prefix.starts_with(fragment))
}

pub fn read(fragment: Str) -> Challenge fails BadLink {
  message = message_in(fragment) else fail BadLink.unreadable
  slip = message.slip
  if slip.flaw() is some(flaw) { fail BadLink.flawed(flaw) }
  cuts = message.cuts.map(((from, to, left, right, bow)) => Cut { from, to, left, right, bow })
  layout = Network { slab: slip.slab(), junctions: message.junctions, cuts }
  if not can_fill(layout, slip.slab(), slip.ticket()) { fail BadLink.unfilled }
  Challenge { slip, layout }
}

fn message_in(fragment: Str) -> Message? {
  bytes = try codec.from_base64_exact(try fragment.strip_prefix(prefix), codec.base64_url_safe)
  json.try_decode<Message>(try bytes.utf8())
}
