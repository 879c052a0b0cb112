// Replacing the list of services.
part of desk

// Replaces the list that has this version, and returns the next version.
pub fn replace_services(
  edit tx: Tx,
  author: SignedIn<Text>,
  version: Int,
  wanted: [Service],
) -> Int {
  saved = update(edit tx, author, none, :replace_services(version, wanted))
  saved.listing.services_version
}

fn Desk.replace_services(edit self, author_id: Str, version: Int, wanted: [Service]) {
  // The list is kept as it was sent, and no proposal goes stale.
  claim if succeeds {
    version == (old @listing).services_version and @listing.services.value.value == wanted
  }

  claim @current == old @current

  services.check(wanted)
  if version != @listing.services_version { fail refusals.services_changed() }

  @listing = Listing {
    services_version: version + 1,
    services_author_id: author_id,
    services: AsText(ServiceList(copy wanted)),
  }
}
