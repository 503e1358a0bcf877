test "a space is just what matches the ordinary one" {
  for code in 0..0x30000 {
    char = Char.of(u32(code)) else continue
    expect is_space(char) == (letters.keys_of(letters.split("{char}")) == [' '])
  }
}
