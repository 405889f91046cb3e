import codec

// Written by hand from the format's description, without its checksum.
const example = [
  "57524e31 01000000 0700000000000000",  // A bad write, in crash number 7.
  "24100000 04800000 00800000 01000000",  // The registers, the stack's address and one module.
  "61707000000000000000000000000000 00100000 00010000",  // app, at 0x1000, of 0x100 bytes.
  "eeeeeeee",  // 0x8000: a local variable.
  "10800000 20100000 88100000",  // 0x8004: a call of 0x1020.
  "00000000 80100000 00000000",  // 0x8010: the outermost call, of 0x1080.
]

// Where the example has each record's link to its caller's.
const inner_link = 60
const outer_link = 72

fn example_body() -> List<u8> {
  codec.from_hex(example.join("").replace(" ", "")) else panic("the example is hex")
}

fn sealed(take body: List<u8>) -> List<u8> {
  body.put_le32(crc.crc32(0, body))
  body
}

fn example_with(at: Int, word: u32) -> List<u8> {
  var body = example_body()
  body.store_le32(at, word)
  sealed(body)
}

test "the format, worked by hand" {
  dump = decode(sealed(example_body()))
  expect dump.fault == :bad_write and dump.program_counter == 0x1024
  expect dump.loaded.modules.map(module => ("{module.name}", module.base, module.size))
    == [("app", 0x1000, 0x100)]
  expect dump.calls == [0x1020, 0x1080] and not dump.is_stack_broken
}

test "a link that loops, overlaps or leaves the stack keeps the calls before its own record" {
  link: u32 = each(0x8004, 0x8000, 0x800f, 0x8011, 1, 0xffff_ffff)
  inner = decode(example_with(inner_link, link))
  expect inner.calls.is_empty() and inner.is_stack_broken

  outer = decode(example_with(outer_link, link))
  expect outer.calls == [0x1020] and outer.is_stack_broken
}

test "a frame pointer outside the stack gives no calls" {
  dump = decode(example_with(20, 0x4141_4141))
  expect dump.calls.is_empty() and dump.is_stack_broken
}

test "each kind of damage is named" {
  expect decode("") fails :not_a_dump
  expect decode(example_with(0, 0)) fails :not_a_dump
  expect decode("WRN1") fails :truncated
  expect decode(example_with(4, 6)) fails :unknown_fault
  expect decode(example_with(28, 0xffff_ffff)) fails :truncated
  expect decode(example_with(32, 0)) fails :bad_module_name
  expect decode(example_with(44, 1)) fails :bad_module_name

  var twice = example_body()
  twice.store_le32(28, 2)
  expect decode(sealed(twice[..56] + twice[32..])) fails :bad_module_layout
}

test "a dump that is cut short or has a flipped bit is refused" {
  file = sealed(example_body())
  for at in 0..file.size {
    expect decode(file[..at]) fails _
    var flipped = copy file
    flipped[at] ^= 0x10
    expect decode(flipped) fails _
  }
}
