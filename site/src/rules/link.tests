import random
import ./samples { any_draft, between, to_cart }
import ./trail { trail }
import ./verdict { judge }

// People keep these. If this fails, mend the code, and not what the test expects.
test "a code that has been sent still gives its corral" {
  sent = "4eZgo4TxE2wtA0So6qMCiEXIo8H4rwLB-K8AwKjqwfivAcCo6sH4rwJKQSBuZXcga25vdKMFjhCLId8w"
    + "eNXu6wIBRURvbGx5gt8ndVkAAQIAAUVQaXNjb4LfJ3VZAQABAAJEWWFwYYLfJ3VZAQICgt8ndVkCAQ"
  expect read_code(sent) == Draft.copy_of(trail[4])
  expect code_of(Draft.copy_of(trail[4])) == sent
}

test "any draft comes back from its code, with any title" (seed: u32, title: Title) {
  var rng = random.new(seed), draft = any_draft(edit rng)
  draft.retitle(title)
  expect read_code(code_of(draft)) == draft
}

test "a code that's cut short anywhere, or has any one letter wrong, can't be read" (seed: u32) {
  var rng = random.new(seed)
  code = code_of(any_draft(edit rng))
  for at in 0..code.size {
    expect read_code(code[..at]) is none
    wrong = ["A", "z", "7", "-", "%"][rng.below(5)]
    damaged = "{code[..at]}{wrong}{code[at + 1..]}"
    expect damaged == code or read_code(damaged) is none
  }
}

test "no text makes the reader panic" (text: Text, body: List<u8>) {
  expect read_code(text) is none
  _ = read_code(forged(body))
}

// Anyone can work out the checksum.
fn forged(body: [u8]) -> Text {
  var checksum = List<u8>()
  checksum.put_be32(crc.crc32(0, body))
  codec.base64_url(concat([checksum, body]))
}

test "a forged code is refused if the workshop couldn't have made its draft" {
  corral = trail[4].corral
  var written = Written { title: "Mine", cart: corral.cart, herd: corral.herd, ropes: corral.ropes }
  expect read_code(forged(bytes.encode(written))) is not none

  pisco = corral.herd[1]
  match each(0..10) {
    0 => written.herd[1] = Llama { ..pisco, name: "Dolly" }
    1 => written.herd[1] = Llama { ..pisco, name: "the cart" }
    2 => written.herd[1] = Llama { ..pisco, limit: 0, wants: 0 }
    3 => written.herd[1] = Llama { ..pisco, spot: corral.herd[2].spot }
    4 => written.herd[1] = Llama { ..pisco, spot: corral.cart }
    5 => written.herd[1] = Llama { ..pisco, spot: Spot { column: 2, row: 0 } }
    6 => written.ropes.push(to_cart(3))
    7 => written.ropes.push(between(2, 0))
    8 => written.ropes.push(between(1, 2))
    else => written.ropes.push(Rope { one: :cart, other: :cart })
  }

  expect read_code(forged(bytes.encode(written))) is none
}

test "a forged code is refused if a llama has more than its limit, or the title is too long" {
  var draft = Draft.copy_of(trail[0])
  draft.retitle("🦙" + "a".repeat(29))
  body = bytes.encode(Written {
    title: draft.title,
    cart: draft.cart,
    herd: draft.herd,
    ropes: draft.ropes,
  })

  expect read_code(forged(body)) == draft
  expect read_code(forged(body.replace("🦙", "aaaa"))) is none

  // Whatever one byte is changed to, what's read keeps the rules.
  for at in 0..body.size {
    for byte in [u8(0), 1, 3, 5, 8, 10, 255] {
      var changed = copy body
      changed[at] = byte
      read = read_code(forged(changed)) else continue
      expect read.herd.all(llama => max(llama.starts_with, llama.wants) <= llama.limit <= 4)
    }
  }
}

test "a draft is only made with a par, and only with its own" {
  (first, fifth) = (Draft.copy_of(trail[0]), Draft.copy_of(trail[4]))
  expect Made(fifth, judge(trail[4].corral))?.puzzle().par == 3
  expect Made(first, judge(trail[4].corral)) is none and Made(first, :no_way) is none
}
