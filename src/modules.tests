fn module(name: Str, base: u32, size: u32) -> Module {
  Module { name: ModuleName.parse(name) else panic("a test's names are valid"), base, size }
}

test "an address becomes an offset, up to a module's last byte" {
  loaded = ModuleTable.of([
    module("app", 0x1000, 0x100),
    module("libnet", 0x1100, 0x10),
    module("top", 0xffff_ff00, 0x100),
  ]) else panic("they don't overlap")

  for (address, expected) in [
    (0xfff, "nowhere"),
    (0x1000, "app+0x0"),
    (0x10ff, "app+0xff"),
    (0x1100, "libnet+0x0"),
    (0x1110, "nowhere"),
    (0xffff_ffff, "top+0xff"),
  ] {
    expect (loaded.locate(u32(address)).map(frame => "{frame}") else "nowhere") == expected
  }
}

test "modules that overlap or are out of order are refused" {
  expect ModuleTable.of([module("a", 0, 11), module("b", 10, 5)]) is none
  expect ModuleTable.of([module("b", 10, 5), module("a", 0, 10)]) is none
  expect ModuleTable.of([]) is not none
}

test "a name is 1 to 16 plain characters" {
  expect "{module("sixteen-chars.so", 0, 0).name}" == "sixteen-chars.so"
  expect ModuleName.parse(each("", "seventeen-chars.o", "a b", "a+b", "é")) is none
}
