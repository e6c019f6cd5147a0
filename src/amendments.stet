// What a portal says that a tender consists of, and the check that all of it has arrived. Only this
// module can make an Amendment, so nothing else that a portal sends can be compared.
import codec
import json { Json }
import sha256
import ./clauses { Clause }
import ./plain_text
import ./splitting

// The tender as it was first issued is amendment 0.
pub type Number = Int where it >= 0

pub data Notice { id: Text, amendment: Number, complete: Bool, closes: Moment, documents: Listings }
pub Notice is Json

pub data Listing is Json { name: DocumentName, size: Size, sha256: Checksum }

type Listings = List<Listing>
  where not it.is_empty(), "can't be empty",
    Set.of(it.map(listing => listing.name)).size == it.size, "can't have a name twice"

type DocumentName = Text where not it.is_empty(), "can't be empty"
type Checksum = Text where it.size == 64, "has to be 64 hexadecimal digits"

// A document that has arrived whole.
pub type Document { pub readonly listing: Listing, clauses: List<Clause> }
  claim clauses.have_own_places(@clauses)
  claim every clause in @clauses { clause.place.document == @listing.name }

spec fn is_listed(listing: Listing, body: [u8]) -> Bool {
  body.size == listing.size and codec.hex(sha256.sha256(body)) == listing.sha256.lower_ascii()
}

// Returns none if `body` is anything but the listed document.
pub fn verify(listing: Listing, body: [u8]) -> Document? {
  claim (result is not none) == is_listed(listing, body)
  claim if result is some(document) { document.listing == listing }

  // The watcher reads a document just as the outline does.
  claim if result is some(document) { document.clauses == clauses_of(listing.name, body) }

  // A text's clauses are split from the very bytes that were checked.
  claim if result is some(document) and plain_text.is_text(listing.name, body) {
    plain_text.decode(listing.name, body) is some(text)
      and document.clauses == splitting.split(listing.name, text)
  }

  // Any other file is one stand-in clause, which has the file's name and its checksum.
  claim if result is some(document) and not plain_text.is_text(listing.name, body) {
    document.clauses is [only]
      and only.is_binary()
      and only == clauses.binary(listing.name, codec.hex(sha256.sha256(body)))
  }

  checksum = codec.hex(sha256.sha256(body))
  if body.size != listing.size or checksum != listing.sha256.lower_ascii() { return none }
  Document { listing, clauses: clauses_of(listing.name, body) }
}

pub fn clauses_of(name: Str, body: [u8]) -> List<Clause> {
  if plain_text.decode(name, body) is some(text) { return splitting.split(name, text) }
  [clauses.binary(name, codec.hex(sha256.sha256(body)))]
}

// A notice that the portal calls complete, with every document that it lists.
pub type Amendment { pub readonly notice: Notice, pub readonly documents: List<Document> }
  claim @notice.complete and @documents.size == @notice.documents.size
  claim every at, document in @documents { document.listing == @notice.documents[at] }

// Returns none until the notice is complete and all of its documents have arrived.
pub fn assemble(notice: Notice, arrived: [Document]) -> Amendment? {
  claim (result is not none)
    == (notice.complete and every listing in notice.documents {
      any document in arrived { document.listing == listing }
    })

  claim if result is some(amendment) { amendment.notice == notice }
  claim if result is some(amendment) {
    every document in amendment.documents { arrived.has(document) }
  }

  if not notice.complete { return none }
  var documents = List<Document>()
  for listing in notice.documents {
    documents.push(try arrived.first_where(document => document.listing == listing))
  }

  Amendment { notice, documents }
}

// The documents are taken in order of name, so the order of a portal's list doesn't matter.
pub fn Amendment.clauses(self) -> List<Clause> {
  // They're all of the documents' clauses, and no others.
  claim every document in @documents {
    every clause in document.clauses { result.has(clause) }
  }

  claim every clause in result {
    any document in @documents { document.clauses.has(clause) }
  }

  claim clauses.have_own_places(result)

  prove @notice.documents.all_distinct(listing => listing.name)
  prove @documents.all_distinct(document => document.listing.name)
  in_order = @documents.sorted_by(document => document.listing.name[..])
  proof permutation_distinct(@documents, in_order, document => document.listing.name)
  proof documents_share_no_place(in_order)
  in_order.flat_map(document => document.clauses)
}

proof fn documents_share_no_place(documents: [Document]) {
  require documents.all_distinct(document => document.listing.name)
  claim clauses.have_own_places(documents.flat_map(document => document.clauses))

  if documents.size > 0 { documents_share_no_place(documents[..documents.size - 1]) }
}
