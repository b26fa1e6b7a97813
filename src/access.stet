// Who may read and write a file, as its mode and its POSIX ACL say. This form doesn't depend on
// which user and group own the file, so it can be carried over to a file that others own.

pub data Rights { reads: Bool = false, writes: Bool = false }

// `users` includes the file's owner, and `groups` its group.
pub data Access { users: Map<Int, Rights>, groups: Map<Int, Rights>, others: Rights }

// The IDs that own a file.
pub data Owners { user: Int, group: Int }

// The kinds of entry in Linux's form of an ACL, which has to list them in this order.
table Tag   | code: u16 {
  owner     | 1
  user      | 2
  own_group | 4
  group     | 8
  mask      | 16
  others    | 32
}

const acl_version = 2
const entry_size = 8
const no_id = 0xffff_ffff

// `acl` is the system's attribute, or is empty if the file has none.
pub fn Access.of(owners: Owners, mode: Int, acl: [u8]) -> Access {
  // With an ACL, the mode has its mask in the group's place. Linux ignores one whose mask is empty.
  mask = (mode >> 3) & 7
  entries = if acl.is_empty() or mask == 0 { [] } else { acl[4..] }

  var access = Access { users: Map(), groups: Map(), others: Rights.of(mode) }
  access.users[owners.user] = Rights.of(mode >> 6)
  if entries.is_empty() { access.groups[owners.group] = Rights.of(mask) }
  for entry in entries.chunks(entry_size) {
    (tag, id) = (entry.load_le16(0), Int(entry.load_le32(4)))
    rights = Rights.of(Int(entry.load_le16(2)) & mask)
    if tag == Tag.user.code { _ = access.users.get_or_insert(id, rights) }
    if tag == Tag.own_group.code { access.groups[owners.group] = rights }
    if tag == Tag.group.code {
      edit known = access.groups.get_or_insert(id, Rights {})
      known = Rights.of(known.bits() | rights.bits())
    }
  }

  access
}

// Returns the access for a file that these own, which needs an entry for each of them. Their user
// made that file, and can already read and write this one.
pub fn Access.carried_to(self, owners: Owners) -> Access {
  claim result.users.has(owners.user) and result.groups.has(owners.group)

  // Nobody else gains anything.
  claim every person: Person {
    if person.user != owners.user {
      (@may_read(person) or not result.may_read(person))
        and (@may_write(person) or not result.may_write(person))
    }
  }

  claim every person: Person {
    if @keeps_readers_in(owners.group) and @may_read(person) { result.may_read(person) }
  }

  // The new group's members may be in any of the other groups, or in none.
  least = Rights {
    reads: @others.reads and @groups.all((_, rights) => rights.reads),
    writes: @others.writes and @groups.all((_, rights) => rights.writes),
  }

  var carried = self
  _ = carried.users.get_or_insert(owners.user, Rights { reads: true, writes: true })
  _ = carried.groups.get_or_insert(owners.group, least)
  carried
}

// Whether a file of this group can have the same readers. It can't if some group is kept out while
// all others are let in.
pub fn Access.keeps_readers_in(self, group: Int) -> Bool {
  claim if not result {
    @others.reads and not every other: Int { @groups.get(other)?.reads != false }
  }

  @groups.has(group) or not @others.reads or @groups.all((_, rights) => rights.reads)
}

// Returns the attribute for a file that these own.
pub fn Access.to_acl(self, owners: Owners) -> List<u8> {
  owner = @users.get(owners.user) else panic("the access was carried to these owners")
  own_group = @groups.get(owners.group) else panic("the access was carried to these owners")

  var entries: List<(Tag, Int, Rights)> = [(:owner, no_id, owner)]
  for id, rights in @users {
    if id != owners.user { entries.push((:user, id, rights)) }
  }

  entries.push((:own_group, no_id, own_group))
  for id, rights in @groups {
    if id != owners.group { entries.push((:group, id, rights)) }
  }

  // The mask takes nothing away, and is only empty if nobody but the owner has any right.
  var mask = @others.bits()
  for (_, _, rights) in entries[1..] { mask |= rights.bits() }
  entries.push((:mask, no_id, Rights.of(mask)))
  entries.push((:others, no_id, @others))

  var acl = List<u8>()
  acl.put_le32(acl_version)
  for (tag, id, rights) in entries.sorted_by(entry => (entry.0.code, entry.1)) {
    acl.put_le16(tag.code)
    acl.put_le16(u16(rights.bits()))
    acl.put_le32(u32(id))
  }

  acl
}

fn Rights.of(bits: Int) -> Rights { Rights { reads: (bits & 4) != 0, writes: (bits & 2) != 0 } }

fn Rights.bits(self) -> Int { 4 * Int(@reads) + 2 * Int(@writes) }

data Person { user: Int, groups: Set<Int> }

// A user's own entry decides. Without one, any of their groups' entries may allow it, and the entry
// for others only counts if none of those has one.
spec fn Access.may_read(self, person: Person) -> Bool {
  if @users.get(person.user) is some(own) { return own.reads }
  if @is_outsider(person) { return @others.reads }
  not every group: Int {
    not (person.groups.has(group) and @groups.get(group)?.reads == true)
  }
}

spec fn Access.may_write(self, person: Person) -> Bool {
  if @users.get(person.user) is some(own) { return own.writes }
  if @is_outsider(person) { return @others.writes }
  not every group: Int {
    not (person.groups.has(group) and @groups.get(group)?.writes == true)
  }
}

spec fn Access.is_outsider(self, person: Person) -> Bool {
  every group: Int { not (person.groups.has(group) and @groups.has(group)) }
}
