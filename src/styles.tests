// Drawn ways for a site to name its pictures, with other numbers around the ad's.

// A different word for each number.
pub fn word(number: Int) -> Text {
  "{number}".bytes.map(digit => "{Char(digit - '0' + 'a')}").join("")
}

// A number in a name that isn't the ad's, and which of the styles below may have it.
pub table Extra | in_short: Bool | in_rival: Bool {
  place_in_ad   | true           | true
  category      | true           | false
  model         | true           | false
  year          | true           | false
  width         | true           | false
  camera        | true           | false
  rising_model  | false          | true
  stamp         | false          | true
  short_date    | false          | true
  date          | false          | true
  constant      | false          | true
  crossing      | false          | true
  huge          | false          | true
  hash          | false          | true
}

fn Extra.text(self, ad: Int, picture: Int) -> Text {
  match self {
    :place_in_ad => "{1 + picture % 3}"
    :category => "{100 + ad % 9}"
    :model => "{ad * ad % 997}"
    :year => "{1990 + ad % 37}"
    :width => "150"
    :camera => "{4500 + picture}"
    :rising_model => "{300 + picture}"
    :stamp => "{1_712_300_001 + 41 * picture}"
    :short_date => "{250_501 + picture % 28}"
    :date => "{20_250_501 + picture % 28}"
    :constant => 20_000.zero_pad(5 + picture % 2)
    :crossing => "{9994 + picture}"  // It's long in just half of 12 names.
    :huge => "{100 + picture}000000000000000000"
    :hash => "ab{12_345 + picture}c0"
  }
}

// The ad's number with its extras. Those in front are followed by `joiner`.
fn numbers(before: [Extra], after: [Extra], joiner: Str, ad: Int, picture: Int) -> Text {
  front = before.map(extra => "{extra.text(ad, picture)}{joiner}").join("")
  back = after.map(extra => "_{extra.text(ad, picture)}").join("")
  "{front}{ad}{back}"
}

type ShortExtra = Extra where it.in_short
type ShortExtras = List<ShortExtra> where it.size <= 3
type NameCount = Int where 20 <= it <= 120
type PerAd = Int where 1 <= it <= 40

// Its other numbers are all short, so learning should find the ad's.
pub data ShortStyle {
  has_title: Bool,
  before: ShortExtras,
  after: ShortExtras,
  name_count: NameCount,
  per_ad: PerAd,
}

// Each name, with its ad's number.
pub fn ShortStyle.pictures(self, first_ad: Int, ending: Str) -> List<(Text, Int)> {
  List.filled_by(@name_count, picture => {
    ad = first_ad + picture / @per_ad * 2
    title = if @has_title { word(picture) } else { "" }
    ("{title}-{numbers(@before, @after, "-", ad, picture)}{ending}", ad)
  })
}

type RivalExtra = Extra where it.in_rival
type RivalExtras = List<RivalExtra> where it.size <= 2
type LongAd = Int where 10_000 <= it <= 2_000_000
type FewNames = Int where 10 <= it <= 14

// Its other numbers lie on each side of the rule for rivals, so learning may only warn.
pub data RivalStyle {
  before: RivalExtras,
  after: RivalExtras,
  first_ad: LongAd,
  name_count: FewNames,
}

pub fn RivalStyle.ad(self, picture: Int) -> Int { @first_ad + picture / 2 }

pub fn RivalStyle.names(self, ending: Str) -> List<Text> {
  List.filled_by(
    @name_count,
    picture => numbers(@before, @after, "_", @ad(picture), picture) + ending,
  )
}
