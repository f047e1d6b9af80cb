// A draft as a short text, which is what a link holds and what the browser keeps.
import bytes { Bytes }
import codec
import crc
import ./draft { Draft }
import ./faults { corral_of }
import ./llama { Llama, Spot }
import ./puzzle { Puzzle }
import ./ropes { Rope }
import ./title { Title }
import ./verdict { Solution, Verdict }

// People keep their links, so a later version has to read this. It has no par, since a link could
// lie about that.
data Written is Bytes { title: Title, cart: Spot, herd: List<Llama>, ropes: List<Rope> }

// A checksum comes first, so that a link with a wrong letter doesn't open some other corral.
pub fn code_of(draft: Draft) -> Text {
  body = bytes.encode(Written {
    title: draft.title,
    cart: draft.cart,
    herd: draft.herd,
    ropes: draft.ropes,
  })

  var sealed = List<u8>()
  sealed.put_be32(crc.crc32(0, body))
  sealed.extend(body)
  codec.base64_url(sealed)
}

// Returns none if the code is damaged, or isn't of a draft that the workshop could make.
pub fn read_code(code: Str) -> Draft? {
  sealed = try codec.from_base64_exact(code, codec.base64_url_safe)
  checksum = try sealed.be32(0)
  if checksum != crc.crc32(0, sealed[4..]) { return none }

  written = try bytes.try_decode<Written>(sealed[4..])
  Draft(written.title, written.cart, written.herd, written.ropes)
}

pub proof fn a_code_gives_back_just_its_draft(draft: Draft) {
  claim read_code(code_of(draft)) == draft
}

// A draft that has a par. Nothing else gets a link, or is opened from one.
pub type Made { pub readonly draft: Draft, pub readonly solution: Solution }
  claim @solution.corral.cart == @draft.cart
    and @solution.corral.herd == @draft.herd
    and @solution.corral.ropes == @draft.ropes

// Returns none unless the verdict is a par, and is for this very draft.
pub fn Made.new(draft: Draft, verdict: Verdict) -> Made? {
  claim (result is not none) == (verdict is :solved(found) and corral_of(draft) == found.corral)
  claim if result is some(made) { made.draft == draft }

  :solved(solution) = verdict else return none
  if corral_of(draft) != solution.corral { return none }
  Made { draft, solution }
}

pub fn Made.puzzle(self) -> Puzzle {
  claim result.title == (if @draft.title.is_blank() { "My corral" } else { @draft.title })
  claim result.corral == @solution.corral and result.par == @solution.par()

  par = @solution.par()
  advice =
    "A player made this one. I reckon that it can be done in {par.with_noun("move", "moves")}."
  Puzzle { title: @draft.shown_title(), advice, par, corral: @solution.corral }
}
