fn described(file: [u8]) -> List<Text> {
  parse(file).map(map => {
    "{map.build}:" + map.functions.map((offset, name) => " {offset}={name}").join("")
  })
}

test "a map has builds, whose functions come in any order" {
  file = "# two\r\nmodule app 0x100\r\n0xFf\t a::b+\r\n \t\r\n\n 0x00 #main \nmodule app 0x0\n"
    + "module c 0xffffffff\n0x0 #main\n0x1 module\n"
  expect described(file)
    == ["app 0x100: 255=a::b+ 0=#main", "app 0x0:", "c 0xffffffff: 0=#main 1=module"]
}

test "a comment may hold any bytes" {
  expect described(concat(["#", [0xff, 0], "\nmodule app 0x1\n"])) == ["app 0x1:"]
}

test "the first bad line is refused, by its number" {
  cases: List<(Text, Problem)> = [
    ("module app", :bad_build),
    ("module app 100", :bad_build),
    ("module app 0x100000000", :bad_build),
    ("module app 0x1 x", :bad_build),
    ("module libstdc++ 0x1", :bad_build),
    ("0x1", :bad_function),
    ("0x f", :bad_function),
    ("0X1 f", :bad_function),
    ("0x-1 f", :bad_function),
    ("0x1 f g", :bad_function),
    ("0x1 é", :bad_function),
    ("0x1 f\u{7f}", :bad_function),
    ("0x1 f\r\r", :bad_function),
    ("0x1\u{c}f", :bad_function),
    (" # late", :bad_function),
    ("0x100 f", :past_the_end),
    ("0x00 f", :repeated_offset),
    ("0x0 main", :repeated_offset),
    ("0x1 main", :repeated_name),
  ]

  for (line, problem) in cases {
    expect parse("module app 0x100\n\n# c\n0x0 main\n{line}\nworse") fails bad
      and bad == :line(5, problem)
  }

  expect parse("0x0 main\nmodule app 0x1") fails bad and bad == :line(1, :no_build_yet)
}

test "a last line with no newline may be cut short, whatever it holds" {
  last = each("0x1 f", "0x1 f\r", "module lib 0x1", "# note", " ", "\r", "0x", "0x100 f")
  expect parse("module app 0x100\n\n{last}") fails bad and bad == :line(3, :cut_short)
  expect parse(last) fails bad and bad == :line(1, :cut_short)
}

test "a map needs a build" { expect parse(each("", "\n", "# nothing\n")) fails :no_builds }

type Line = build(u8) | function | comment | blank

// Returns a sound map, whose sizes and names still look sound with their ends cut off.
fn map_of(lines: [Line], ending: Str) -> Text {
  var file = "module app 0x10000{ending}"
  for at, line in lines {
    file.add(match line {
      :build(n) => "module lib{n} 0x10000"
      :function => "0x{at.hex(1)} f{at}_name"
      :comment => "# note"
      :blank => " \t"
    })

    file.add(ending)
  }

  file
}

type Lines = List<Line> where it.size <= 8

test "wherever a map is cut, it's refused by that line or gives only what the whole one does" (
  lines: Lines,
  has_returns: Bool,
) {
  file = map_of(lines, if has_returns { "\r\n" } else { "\n" })
  whole = parse(file)
  for size in 1..=file.size {
    cut = file[..size]
    if not cut.ends_with("\n") {
      expect parse(cut) fails bad and bad == :line(cut.count("\n") + 1, :cut_short)
      continue
    }

    for at, map in parse(cut) {
      expect map.build == whole[at].build
      expect map.functions.all((offset, name) => whole[at].functions.get(offset) == name)
    }
  }
}
