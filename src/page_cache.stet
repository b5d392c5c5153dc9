// The system's memory of files that have been read or written. page_cache.c answers the port, in a
// sandbox where it can read the folders on the command line, and can change no file.
import grants

pub type Eviction = evicted | unsupported | failed

pub port PageCache {
  // Whether `evict` is supported in this folder. It's this grant that lets the C code read there.
  can_evict(folder: grants.Readable) readonly -> Bool

  // After `evicted`, a read of the file gives only bytes that have come from its drive since this
  // call began. `inode` makes sure that the path still leads to the file that the caller has open.
  evict(path: [u8], inode: Int) -> Eviction
}
