stet 55 sha384:26ddffcae810c9e652173bd82c143449b901fbec22662ef3d37be99e9c436ea6b13803723d2f2c6d0cbd96cded67af8a

// All that this program may access. If its code needs more, stet check says what to add.
limits src/main.stet
  may read args, /proc
  may edit $--out, $--folder, $TMPDIR, /tmp
  may listen on $TMPDIR, /tmp
  may connect to $--folder
  may run anything
  only src/recorder, src/relaunch may use exec.any_program
  only src/recorder, src/relaunch may use src/foreground.start
  only src/foreground may use exec.start
  only src/broods may use exec.start_detached
  only src/script_file may use io.save, io.save_with
