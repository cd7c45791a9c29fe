// Keeps a mailing list packed, and searches it without unpacking.
import shortpack { Table }

const addresses: List<Text> = [
  "anna.lindqvist@example.com",
  "anna.okafor@example.org",
  "martin.lindqvist@example.org",
  "martin.okafor@mail.example.com",
  "priya.martin@example.com",
  "priya.okafor@mail.example.com",
]

fn main() {
  learned = Table.learn(addresses.map(address => address.bytes))
  packed = addresses.map(address => learned.pack(address))
  before = addresses.sum(address => address.size)
  Console.print("{before} bytes of addresses pack into {packed.sum(each => each.size)}")

  // Packed strings mean nothing without their table, so store it with them.
  saved = learned.save()
  table = Table.load(saved)
  Console.print("the table has {table.fragments.size} fragments, and saves as {saved.size} bytes")

  // Any one string can be read back alone.
  Console.print("address 3 is {table.unpack(packed[3]).utf8_lossy()}")

  // To search, pack what you're looking for. It needn't be like the samples.
  for wanted in ["priya.martin@example.com", "priya.lindqvist@example.org", "zoë@home"] {
    key = table.pack(wanted)
    place = if packed.find(key) is some(at) { "is address {at}" } else { "isn't on the list" }
    Console.print("{wanted} ({wanted.size} bytes, {key.size} packed) {place}")
  }
}
