// The C side of page_cache.stet. It opens files only to read them.
#include "stet.h"

#ifndef __linux__

static bool page_cache_can_evict(Text folder) { return false; }

static Eviction page_cache_evict(Bytes path, int64_t inode) { return Eviction_unsupported; }

#else

#include <errno.h>
#include <fcntl.h>
#include <stdlib.h>
#include <string.h>
#include <sys/mman.h>
#include <sys/stat.h>
#include <sys/vfs.h>
#include <unistd.h>

// A file is checked a window at a time. No system has a smaller page, nor a drive a larger sector.
enum { window_bytes = 1 << 20, least_page_bytes = 4096 };

// These have no cache between the page cache and the drive. FUSE, ZFS and a network share do.
static bool is_supported(int file) {
  struct statfs system;
  if (fstatfs(file, &system) != 0) return false;
  switch ((uint32_t)system.f_type) {
    case 0xef53:      // ext2, ext3 and ext4
    case 0x58465342:  // XFS
    case 0x9123683e:  // Btrfs
    case 0xf2f52010:  // F2FS
    case 0x4d44:      // FAT
    case 0x2011bab0:  // exFAT
    case 0x5346544e:  // NTFS
    case 0x7366746e:  // NTFS, by the ntfs3 driver
    case 0x482b:      // HFS+
    case 0x15013346:  // UDF
    case 0x794c7630:  // a container's overlay
      return true;
    default:
      return false;
  }
}

// Linux also says so of every file that this user neither owns nor may write.
static bool may_be_in_memory(int file, off_t at) {
  unsigned char pages[window_bytes / least_page_bytes] = {0};
  void *window = mmap(NULL, window_bytes, PROT_NONE, MAP_SHARED, file, at);
  if (window == MAP_FAILED) return true;
  bool is_found = mincore(window, window_bytes, pages) != 0;
  munmap(window, window_bytes);
  for (size_t page = 0; page < sizeof pages; page++) is_found |= pages[page] & 1;
  return is_found;
}

// Some file systems accept O_DIRECT, and then read such a file through the cache after all.
static bool ignores_direct_reads(int file) {
#ifdef STATX_DIOALIGN
  struct statx about;
  return statx(file, "", AT_EMPTY_PATH, STATX_DIOALIGN, &about) == 0
    && (about.stx_mask & STATX_DIOALIGN) && about.stx_dio_offset_align == 0;
#else
  return false;
#endif
}

// Reads a window past the cache, and returns whether an ordinary read gives the same bytes.
static bool matches_drive(int file, off_t at) {
  if (ignores_direct_reads(file)) return false;
  char *stored = aligned_alloc(window_bytes, 2 * window_bytes);
  if (!stored) return false;
  char *cached = stored + window_bytes;

  ssize_t size = fcntl(file, F_SETFL, O_DIRECT) == 0 ? pread(file, stored, window_bytes, at) : -1;
  bool is_same = size > 0 && fcntl(file, F_SETFL, 0) == 0
    && pread(file, cached, window_bytes, at) == size && memcmp(stored, cached, size) == 0;
  free(stored);
  return is_same;
}

static Eviction evict_open_file(int file, int64_t inode) {
  struct stat about;
  if (fstat(file, &about) != 0 || (int64_t)about.st_ino != inode) return Eviction_failed;
  if (!is_supported(file)) return Eviction_unsupported;

  // A page can't be dropped while it's waiting to be written.
  int flush = SYNC_FILE_RANGE_WAIT_BEFORE | SYNC_FILE_RANGE_WRITE | SYNC_FILE_RANGE_WAIT_AFTER;
  if (sync_file_range(file, 0, 0, flush) != 0) return Eviction_failed;
  if (posix_fadvise(file, 0, 0, POSIX_FADV_DONTNEED) != 0) return Eviction_failed;

  // That's only advice. A page stays if another program has it mapped, as a player may. Reading
  // ahead is turned off, or comparing one window would bring in the next.
  posix_fadvise(file, 0, 0, POSIX_FADV_RANDOM);
  for (off_t at = 0; at < about.st_size; at += window_bytes) {
    if (may_be_in_memory(file, at) && !matches_drive(file, at)) return Eviction_failed;
  }

  return Eviction_evicted;
}

// The sandbox denies a folder that's under /dev, or is or holds the home folder. One that's missing
// is left for the command to refuse.
static bool page_cache_can_evict(Text folder) {
  int top = open(folder.data, O_RDONLY | O_DIRECTORY | O_CLOEXEC);
  if (top < 0) return errno != EACCES;
  bool can_evict = is_supported(top);
  close(top);
  return can_evict;
}

static Eviction page_cache_evict(Bytes path, int64_t inode) {
  Text name = stet_text((const char *)path.data, path.size);
  int file = open(name.data, O_RDONLY | O_NOFOLLOW | O_NONBLOCK | O_CLOEXEC);
  if (file < 0) return errno == EACCES ? Eviction_unsupported : Eviction_failed;
  Eviction outcome = evict_open_file(file, inode);
  close(file);
  return outcome;
}

#endif
