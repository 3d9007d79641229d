import ./codes { Code }

pub fn code(text: Str) -> Code { codes.parse(text) else panic("the test's code is valid") }
