// Helpers that several modules' tests share.

import ./modules { Frame, ModuleName }

// Generated stacks use few functions, so that they overlap and recurse.
pub type Letter = u8 where 'a' <= it <= 'f'

pub fn module_name(name: Str) -> ModuleName {
  ModuleName.parse(name) else panic("a test's names are valid")
}

// Spells a stack with a letter for each function, starting from the fault.
pub fn frames(letters: [u8]) -> List<Frame> {
  letters.map(letter => Frame { module: module_name("app"), number: letter })
}

pub fn generated_frames(letters: [Letter]) -> List<Frame> {
  frames(letters.map(letter => u8(letter)))
}
