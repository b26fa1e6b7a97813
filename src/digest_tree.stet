// Ties every page of a docket file to its header. A slot's own checksum can't show that the slot is
// left from an earlier state of the file, as it is after a lost write or in a careless backup.
//
// The tree's lowest level has a digest for each page. Each level above has one for each block of
// the level below, and the header has the digest of the highest. So a lookup reads one block of
// each level, and the tree depends on nothing but the slots.

import siphash
import ./file_format { Damage, Header, Level, block_size, digest_size, max_page_slots }
import ./journal { Image }

// `blocks` has the ones that have been checked, by their height and their number.
pub type DigestTree {
  image: Image,
  root: u64,
  levels: List<Level>,
  blocks: Map<(Size, Size), List<u8>> = Map(),
}

pub fn DigestTree.new(image: Image, header: Header) -> DigestTree {
  DigestTree { image, root: header.root, levels: header.levels() }
}

// Fails unless the header vouches for the digest.
pub fn DigestTree.digest_for(edit self, page: Size) -> u64 { @entry(0, page) }

// Writes the tree of a file that's to have this header, given the digests of the pages that have
// changed. Returns its root. Any other digest is checked as it's carried over, so a change never
// makes a stale page pass for a current one.
pub fn DigestTree.rewrite(
  edit self,
  header: Header,
  take changed: Map<Size, u64>,
  edit writer: journal.Writer,
) -> u64 {
  levels = header.levels()

  // The tree follows the slots, so all of it moves if their number changes.
  if levels != @levels {
    for page in 0..levels[0].size { _ = changed.get_or_insert_by(page, () => @entry(0, page)) }
  }

  for height, level in levels {
    var above = Map<Size, u64>()
    for number in Set.of(changed.map((index, _) => index / block_size)) {
      (start, end) = level.block_bounds(number)
      var block = List<u8>()
      for index in start..end {
        block.put_le64(changed.get(index) else @entry(height, index))
      }

      writer.patch(level.offset_of(start), block)
      above[number] = digest_of(block)
    }

    changed = above
  }

  changed.get(0) else @root
}

fn DigestTree.entry(edit self, height: Size, index: Size) -> u64 {
  level = @levels.get(height) else return @root
  number = index / block_size
  (start, end) = level.block_bounds(number)
  at = (index - start) * digest_size
  if @blocks.get((height, number)) is some(checked) { return checked.load_le64(at) }

  block = @image.read_exact(level.offset_of(start), (end - start) * digest_size)
    else fail Damage.wrong_size
  if digest_of(block) != @entry(height + 1, number) { fail Damage.mixed_states }
  digest = block.load_le64(at)
  @blocks[(height, number)] = block
  digest
}

// Returns a block's digest. It isn't a CRC, in which like changes to two slots could cancel
// out.
pub fn digest_of(bytes: [u8]) -> u64 { siphash.siphash13([0; 16], 0, bytes) }

// A page's digest covers its slots' checksums, which cover the rest.
pub fn page_digest<E>(slot_count: Size, checksum_at: fn(Size) -> u32 fails E) -> u64 {
  require slot_count <= max_page_slots

  var checksums = [u8(0); 4 * max_page_slots]
  for i in 0..slot_count { checksums.store_le32(4 * i, checksum_at(i)) }
  digest_of(checksums[..4 * slot_count])
}
