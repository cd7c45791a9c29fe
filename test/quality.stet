// Checks how well learned tables pack strings that weren't among their samples, and that a column
// picks its own samples about as well as chance would.
//
// Any table round trips, so only sizes show that learning has got worse. The strings come from
// fixed seeds, and each floor is about 0.5% under what was measured. Raise it if learning improves.
import random { Rng }
import shortpack { Column, Table }

// `floor` is how many times smaller the strings must get, with a table from that many samples.
table Case    | kind: Kind  | samples: Size | floor: F64 {
  paths       | :path       | 2000          | 5.14
  emails      | :email      | 2000          | 5.54
  urls        | :url        | 2000          | 4.50
  identifiers | :identifier | 2000          | 3.62
  uuids       | :uuid       | 2000          | 1.823
  few_paths   | :path       | 100           | 4.52
  few_emails  | :email      | 100           | 4.11
}

type Kind = path | email | url | identifier | uuid

// Each case is the total over this many tables, so that one lucky table doesn't set its floor.
const seeds = 8

fn main() -> u8 {
  var status: u8 = 0
  for case in Case.all {
    ratio = times_smaller(case)
    Console.print("{case.name}: {ratio.to_fixed(3)} times smaller")
    if ratio < case.floor {
      Log.line("{case.name} should get at least {case.floor} times smaller")
      status = 1
    }
  }

  for at, kind in Kind.all {
    ratio = worst_column(kind, Kind.all[(at + 1) % Kind.all.size])
    Console.print("{kind.name} columns: {ratio.to_fixed(3)} times the size with random samples")
    if ratio > 1.1 {
      Log.line("{kind.name} columns should be within a tenth of that size")
      status = 1
    }
  }

  status
}

// The worst of a column that's in no order, one that's sorted, and one that alternates two kinds.
fn worst_column(kind: Kind, other: Kind) -> F64 {
  var rng = random.new(1)
  shuffled = List.filled_by(50_000, _ => draw(edit rng, kind))
  mixed = List.filled_by(50_000, at => draw(edit rng, if at % 2 == 0 { kind } else { other }))

  var worst = 0.0
  for texts in [shuffled, shuffled.sorted(), mixed] {
    strings = texts.map(text => text.bytes)
    table = Table.learn(rng.sample(strings, 2000))
    usual_size = strings.sum(text => table.pack(text).size)
    worst = max(worst, F64(Column.of(strings).packed_total()) / F64(usual_size))
  }

  worst
}

fn times_smaller(case: Case) -> F64 {
  var before = 0, after = 0
  for seed in 0..seeds {
    var rng = random.new(seed)
    samples = List.filled_by(case.samples, _ => draw(edit rng, case.kind))
    table = Table.learn(samples.map(sample => sample.bytes))
    for _ in 0..5000 {
      other = draw(edit rng, case.kind)
      before += other.size
      after += table.pack(other).size
    }
  }

  F64(before) / F64(after)
}

fn draw(edit rng: Rng, kind: Kind) -> Text {
  match kind {
    :path => {
      root = pick(edit rng, roots)
      folders = several(edit rng, 3, "/")
      name = several(edit rng, 2, "_")
      "{root}/{folders}/{name}.{pick(edit rng, extensions)}"
    }
    :email => {
      first = word(edit rng, first_names)
      last = word(edit rng, last_names)
      number = if rng.chance(0.3) { "{rng.below(100)}" } else { "" }
      "{first}.{last}{number}@{pick(edit rng, domains)}"
    }
    :url => {
      domain = pick(edit rng, domains)
      page = several(edit rng, 3, "/")
      "https://www.{domain}/{page}?{pick(edit rng, nouns)}={rng.below(100_000)}"
    }
    :identifier => several(edit rng, 3, "_")
    :uuid => [8, 4, 4, 4, 12].map(digits => rng.below(16.pow(digits)).hex(digits)).join("-")
  }
}

// As in real data, a few words are common, and there are too many rare ones for a table to hold.
fn word(edit rng: Rng, common: Str) -> Text {
  if rng.chance(0.5) { return pick(edit rng, common) }

  var rare = random.new(rng.below(1 + rng.below(1 + rng.below(3000))))
  List.filled_by(2 + rare.below(3), _ => pick(edit rare, syllables)).join("")
}

// The first words are far likelier than the last.
fn pick(edit rng: Rng, words: Str) -> Text {
  choices = words.words().list()
  choices[rng.below(1 + rng.below(choices.size))]
}

fn several(edit rng: Rng, most: Int, separator: Str) -> Text {
  List.filled_by(1 + rng.below(most), _ => word(edit rng, nouns)).join(separator)
}

const roots = """
  /projects/storefront/node_modules /archive/documentation/reference /projects/billing/src/main/java
  /media/photographs/originals /projects/analytics/site-packages /backups/weekly/workstation
  """

const extensions = "js json html py java md png txt yaml min.js.map tar.gz"

const nouns = """
  index config test internal common component service request response client server message account
  handler template resource database migration schema session payment invoice customer product order
  report export import search filter layout button dialog window network socket buffer stream parser
  token cache queue worker schedule calendar language translation permission notification thumbnail
  attachment dashboard inventory warehouse shipment discount subscription certificate benchmark
  """

const first_names = """
  maria james anna mohammed wei john elena david priya michael sofia daniel fatima robert yuki
  thomas olivia carlos ingrid william amara joseph charlotte andrei isabella kwame margaret nikolai
  """

const last_names = """
  smith garcia wang johnson mueller kim williams rodriguez nguyen patel brown martinez okafor
  anderson kowalski tanaka lindqvist thompson fernandez ivanov robinson schneider oconnor dubois
  """

const domains = """
  example.com mail.example.org students.university.example northwind-traders.example example.net
  cityhospital.example research.institute.example postbox.example fastcourier.example
  """

const syllables = """
  an er in on al re ti ma ro la ne co de li sa to mi ka ber son ter man lin dor vel tra pro str ing
  ski ova chi gu fa ho ju ny wi ze bu pe qua ex th ll ck sh ou ea ix
  """
