// Helpers that several modules' tests share.

import sha256
import ./catalog { Arrival, Digest }
import ./dump { Fault }
import ./modules { Frame, ModuleName }
import ./signature { Signature }

// Generated stacks use few functions, so that they overlap and recurse.
pub type Letter = u8 where 'a' <= it <= 'f'

pub fn module_name(name: Str) -> ModuleName {
  ModuleName.parse(name) else panic("a test's names are valid")
}

// Spells a stack with a letter for each function, starting from the fault.
pub fn frames(letters: [u8]) -> List<Frame> {
  letters.map(letter => Frame { module: module_name("app"), number: letter })
}

pub fn generated_frames(letters: [Letter]) -> List<Frame> {
  frames(letters.map(letter => u8(letter)))
}

pub fn digest_of(name: Str) -> Digest { sha256.sha256(name) }

// Arrivals with one name are the same dump. It's found at that name, unless it's given a `path`.
pub fn arrival(
  name: Str,
  take stack: Signature = [],
  path: Str? = none,
  fault: Fault = :bad_read,
) -> Arrival {
  Arrival { digest: digest_of(name), path: path else name, fault, signature: stack }
}
