stet 55 sha384:26ddffcae810c9e652173bd82c143449b901fbec22662ef3d37be99e9c436ea6b13803723d2f2c6d0cbd96cded67af8a

// All that this program may access. The consumer is whatever command the operator names.
limits src/main.stet
  may edit $--feed, $--spool, /dev/stdout, /dev/stderr, /dev/tty
  may run $1 *
  only src/consumer may use exec.any_program
