stet 55 sha384:26ddffcae810c9e652173bd82c143449b901fbec22662ef3d37be99e9c436ea6b13803723d2f2c6d0cbd96cded67af8a

// All that this program may access. If its code needs more, stet check says what to add.
limits src/main.stet
  may read $--register, register, /etc/localtime, /usr/share/zoneinfo
  may edit $--archive, archive, $--records, records

  // Every removal from the archive goes through the functions whose claims guard it.
  only src/removal may use io.Folder.remove, io.Folder.remove_folder_if_empty
  only src/disposal may use src/removal.destroy
  only src/journal, src/records may use io.save_new, io.make_folders
  only src/journal may use io.save
  only src/commands, src/journal, src/records, src/removal may use files except files.read
