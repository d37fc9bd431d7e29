stet 55 sha384:26ddffcae810c9e652173bd82c143449b901fbec22662ef3d37be99e9c436ea6b13803723d2f2c6d0cbd96cded67af8a

// All that this program may access. If its code needs more, stet check says what to add.
limits src/main.stet
  // A path has to be resolved from / to learn where it leads. src/allowed.stet keeps what's opened
  // inside the allowed folders.
  //
  // The program changes no file, which the `nobody` line and a claim in src/main.stet enforce. It
  // doesn't say `may read`, because beside `may run` that has the runtime open every path that's looked
  // at. Following is then a third slower, and can't see a log change once open files have run out.
  may edit anything
  nobody may use files except files.read

  // The user names the command, and only src/job.stet starts it.
  may run anything
  only src/job may use programs
  only src/allowed may use system.any_path
