stet 55 sha384:26ddffcae810c9e652173bd82c143449b901fbec22662ef3d37be99e9c436ea6b13803723d2f2c6d0cbd96cded67af8a

foreign src/page_cache sandboxed

// All that this program may access. If its code needs more, stet check says what to add.
limits src/main.stet
  // It looks at the folders above the ones that it's given, to see whether they're on a card.
  // No line here can allow just that, so the claims in src/main.stet say which files it may open.
  // Check can't trace the drives' paths, so it warns that one of those might be edited. None is.
  may read anything
  may edit $--drive, each $--drive, $CARDCLEAR_PROJECT, $HOME/.cardclear

  // src/card isn't among these, and a card's folder is on no `may edit` line.
  only src/copying, src/drive, src/label, src/project, src/transfer, src/verdict may use files except files.read

  // The C code is called only for the folders that were given, and for files that are already open.
  only src/reads may use src/page_cache.stet
