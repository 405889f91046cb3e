// A catalog as a file: a fixed heading, the catalog's bytes, and a CRC-32 of those bytes. Without
// the checksum, one flipped bit could quietly move dumps to another group.

import bytes
import crc
import ./catalog { Catalog }

const heading = "dumpsort catalog\n"

pub table Unusable | message: Str {
  not_a_catalog    | "not a catalog"
  damaged          | "the catalog is damaged"
}

pub fn encode(sorted: Catalog) -> List<u8> {
  var file = copy heading.bytes
  bytes.encode_to(sorted, edit file)
  file.put_le32(crc.crc32(0, file[heading.size..]))
  file
}

pub fn decode(file: [u8]) -> Catalog fails Unusable {
  rest = file.strip_prefix(heading) else fail :not_a_catalog
  checksum = rest.le32(rest.size - 4) else fail :damaged
  body = rest[..rest.size - 4]
  if crc.crc32(0, body) != checksum { fail :damaged }
  bytes.try_decode<Catalog>(body) else fail :damaged
}
