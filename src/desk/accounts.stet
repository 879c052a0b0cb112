// The desk's own statements about accounts. They're unchecked, since no other kind can name the
// library's table.
part of desk

// The highest role among the other accounts, disabled or not, or 0 if there are none. The library
// has no way to read roles inside a transaction.
pub fn highest_other_role(edit tx: Tx, added: NewMember) -> Int {
  row.required(
    tx.one<Int>(db.unchecked("select coalesce(max(role), 0) from st_member where id <> {added.id}"))
  )
}

// Being serializable doesn't stop a write from being saved just after its proposal's author has
// been disabled. With this lock, either that waits for the commit or the write is run again. Take
// it only for a write that has succeeded, so that refused ones can't keep an admin waiting.
fn lock_author(edit tx: Tx, id: Int) {
  _ = tx.one<Text>(
    db.unchecked(
      "select id from st_member where id = (select author_id from proposal where id = {id}) for share"
    )
  )
}
