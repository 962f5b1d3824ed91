// What single words and numbers mean in C, as the kernel writes it.
import ../rules/kind { Kind }
import ./tokens { word_bytes }

pub const qualifiers: [Str] = ["const", "volatile", "__rcu", "__user", "__iomem"]

// Several of these can make up one type, as in `unsigned long int`.
pub const type_words: [Str] = [
  "signed", "unsigned", "void", "char", "short", "int", "long", "float", "double", "bool", "_Bool",
  "__int128",
]

const other_keywords = """
  alignas alignof asm auto break case constexpr continue default do else enum extern false for goto
  if inline nullptr register restrict return sizeof static static_assert struct switch thread_local
  true typedef typeof typeof_unqual union while _Alignas _Alignof _Atomic _BitInt _Complex _Generic
  _Decimal32 _Decimal64 _Decimal128 _Imaginary _Noreturn _Static_assert _Thread_local
  """

// One of these after an inner struct would otherwise pass for its name, and be left out of its
// size.
const attributes = """
  __attribute__ __attribute __packed __aligned __aligned_largest ____cacheline_aligned
  ____cacheline_aligned_in_smp ____cacheline_internodealigned_in_smp __cacheline_aligned
  __cacheline_aligned_in_smp __randomize_layout __no_randomize_layout
  """

const reserved = Set.of(
  "{qualifiers.join(" ")} {type_words.join(" ")} {other_keywords} {attributes}".words()
    .list()
    .map(word => copy word)
)

pub fn is_legal_name(name: Str) -> Bool {
  not name.is_empty()
    and not name[0].is_digit()
    and name.bytes.all(byte => word_bytes.has(byte))
    and not reserved.has(name)
}

// A `signed` integer takes the room of its usual kind. A type that's `unknown` has to be asked
// about.
pub type Meaning = usual(Kind) | signed(Kind) | unknown(name: Text) | void

// What a run of `type_words` means, in any order. It's none if C has no such type.
pub fn meaning_of_words(words: [Str]) -> Meaning? {
  unsigned = words.filter(word => word is not "signed" | "unsigned")
  signs = words.size - unsigned.size
  if signs > 1 { return none }
  is_signed = not words.has("unsigned")
  match unsigned.sorted().join(" ") {
    "char" => integer(:u8, words.has("signed"))
    "short" | "int short" => integer(:u16, is_signed)
    "int" | "" => integer(:u32, is_signed)
    "long" | "int long" => integer(:pointer, is_signed)
    "long long" | "int long long" => integer(:u64, is_signed)
    "__int128" => :unknown("__int128")
    _ if signs > 0 => none
    "bool" | "_Bool" => :usual(:u8)
    "void" => :void
    "float" | "double" => :unknown(unsigned[0])
    "double long" => :unknown("long double")
    else => none
  }
}

fn integer(kind: Kind, is_signed: Bool) -> Meaning {
  if is_signed { :signed(kind) } else { :usual(kind) }
}

pub fn meaning_of_typedef(name: Str) -> Meaning {
  if name == "atomic_t" { return :usual(:u32) }
  if name == "size_t" { return :usual(:pointer) }
  for (bits, kind) in [(8, Kind.u8), (16, Kind.u16), (32, Kind.u32), (64, Kind.u64)] {
    if ["s{bits}", "__s{bits}", "int{bits}_t"].has(name) { return :signed(kind) }
    if ["u{bits}", "__u{bits}", "__le{bits}", "__be{bits}", "uint{bits}_t"].has(name) {
      return :usual(kind)
    }
  }

  :unknown(name)
}

// It's none if this isn't a whole number, or is too large for an Int.
pub fn plain_number(text: Str) -> Int? {
  lower = text.lower_ascii()
  digits = lower.trim_end_chars(ascii_set("ul"))
  if lower[digits.size..] is not "" | "u" | "l" | "ll" | "ul" | "lu" | "ull" | "llu" { return none }
  if digits.strip_prefix("0x") is some(hex) { return hex.parse_digits(16) }
  if digits.strip_prefix("0b") is some(binary) { return binary.parse_digits(2) }
  digits.parse_digits(if digits.starts_with("0") { 8 } else { 10 })
}
