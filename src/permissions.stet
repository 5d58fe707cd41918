// Who may use an original, and the mode that keeps its copy from letting in anyone else.
import file_details { Opened }
import io
import unix { Metadata }

// A folder's default ACL isn't one of these, since it only affects new files.
const access_acls: List<Text> = ["system.posix_acl_access", "system.nfs4_acl"]

pub type Mode = Int where 0 <= it <= 0o777

pub data Permissions { mode: Mode, group: Int, may_have_acl: Bool }

// `copy_group` is the group that the copy belongs to.
pub fn Permissions.mode_of_copy(self, copy_group: Int) -> Mode {
  // Nobody gains a right, whichever of the two groups they're in.
  claim every was_member: Bool, is_member: Bool {
    if copy_group != @group or is_member == was_member {
      (rights(result, is_member) & ~rights(@mode, was_member)) == 0
    }
  }

  // An ACL can shut out anyone, whatever the mode says.
  claim if @may_have_acl { (result & 0o77) == 0 }
  claim result >> 6 == @mode >> 6

  if @may_have_acl { return @mode & 0o700 }
  if copy_group == @group { return @mode }

  common = (@mode >> 3) & @mode & 7
  (@mode & 0o700) | (common << 3) | common
}

// Whether a copy in this group may have this mode.
pub fn Permissions.allows(self, mode: Mode, copy_group: Int) -> Bool {
  (mode & ~@mode_of_copy(copy_group)) == 0
}

// What a mode lets someone do who isn't the owner.
spec fn rights(mode: Mode, is_member: Bool) -> Int {
  (if is_member { mode >> 3 } else { mode }) & 7
}

pub fn of(opened: any Opened) -> Permissions {
  from_metadata(file_details.metadata_of(opened), may_have_acl(opened))
}

// An empty path means `top` itself.
pub fn of_folder(top: io.Folder, path: Str) -> Permissions {
  if path.is_empty() { return of(top) }

  of(top.subfolder(path)) catch io.Error { reason: :denied, .. } {
    // It may still let its files be copied, but its ACL can't be looked for.
    metadata = file_details.metadata_in(top, path) else fail top.error(path, :missing)
    from_metadata(metadata, true)
  }
}

fn from_metadata(metadata: Metadata, may_have_acl: Bool) -> Permissions {
  Permissions { mode: metadata.mode & 0o777, group: metadata.group, may_have_acl }
}

fn may_have_acl(opened: any Opened) -> Bool {
  names = file_details.attributes(opened) catch e {
    match e.reason {
      :unsupported => return false
      :denied => return true
      else => fail e
    }
  }

  access_acls.any(acl => names.any(name => name == acl.bytes))
}
