test "an address is read in lower case" {
  expect Address.read("Ann.O'Neil+tea@Mail.Example.COM") is some(address)
    and "{address}" == "ann.o'neil+tea@mail.example.com"
    and address.domain == "mail.example.com"
}

test "another spelling of an address is refused" {
  text = each(
    "",
    "ann",
    "@a.test",
    "ann@",
    "ann@a.test.",
    "ann@@a.test",
    "ann@a.test@b.test",
    " ann@a.test",
    "\"ann\"@a.test",
    ".ann@a.test",
    "a..n@a.test",
    "ann%a.test@b.test",
    "a.test!ann@b.test",
    "|cmd@a.test",
    "/etc/x@a.test",
    "ann@[127.0.0.1]",
    "änn@a.test",
    "ann@a.test\n",
  )
  expect Address.read(text) is none
}

test "each part of an address has its usual limit" {
  label = "a".repeat(63)
  longest_domain = "{label}.{label}.{label}.{"a".repeat(61)}"
  expect Address.read("{"a".repeat(64)}@{longest_domain}") is not none
  expect Address.read("{"a".repeat(65)}@a.test") is none
  expect Address.read("a@{longest_domain}a") is none
  expect Address.read("a@{label}a.test") is none
}

test "no name sorts below the lowest, or above the highest" {
  for byte in 0..=255 {
    for size in 0..=70 {
      local = LocalPart.read("{Char(u8(byte))}".repeat(size)) else continue
      expect lowest_local <= local <= highest_local
    }
  }
}
