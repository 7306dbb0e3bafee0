stet 55 sha384:26ddffcae810c9e652173bd82c143449b901fbec22662ef3d37be99e9c436ea6b13803723d2f2c6d0cbd96cded67af8a

// All that the rig itself may access. The client and the server have the user's rights.
limits src/main.stet
  may read $--client-state
  may edit $TMPDIR, /tmp
  may run /bin/sh -c *
  only src/trial may use programs
  only src/trial may use exec.any_program
  only src/snapshot may use FileControl.any_link_in
