test plain_number {
  "16"                   => 16
  "0X1f"                 => 31
  "010"                  => 8
  "0b101"                => 5
  "16UL"                 => 16
  "0"                    => 0
  "08"                   => none
  "0x"                   => none
  "4k"                   => none
  "1uu"                  => none
  "1_0"                  => none
  "99999999999999999999" => none
}

test is_legal_name {
  "_private2" => true
  "u32"       => true
  "class"     => true
  ""          => false
  "2nd"       => false
  "max size"  => false
  "süß"       => false
  "default"   => false
  "long"      => false
  "__user"    => false
  "__packed"  => false
}

fn meaning(words: Str) -> Meaning? { meaning_of_words(words.words().list()) }

test meaning {
  "signed char"            => :signed(:u8)
  "char"                   => :usual(:u8)
  "bool"                   => :usual(:u8)
  "short unsigned int"     => :usual(:u16)
  "unsigned"               => :usual(:u32)
  "long unsigned int"      => :usual(:pointer)
  "long int unsigned long" => :usual(:u64)
  "long double"            => :unknown("long double")
  "unsigned __int128"      => :unknown("__int128")
  "long long long"         => none
  "short long"             => none
  "signed unsigned"        => none
  "unsigned float"         => none
}

test meaning_of_typedef {
  "s8"         => :signed(:u8)
  "__be16"     => :usual(:u16)
  "atomic_t"   => :usual(:u32)
  "uint32_t"   => :usual(:u32)
  "__le64"     => :usual(:u64)
  "int64_t"    => :signed(:u64)
  "size_t"     => :usual(:pointer)
  "u24"        => :unknown("u24")
  "atomic64_t" => :unknown("atomic64_t")
}
