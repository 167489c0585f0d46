stet 55 sha384:26ddffcae810c9e652173bd82c143449b901fbec22662ef3d37be99e9c436ea6b13803723d2f2c6d0cbd96cded67af8a

// All that this program may access. If its code needs more, stet check says what to add.
// `$1` is send's FILE, and `config` is its COPY.positions and its temporary file. The server
// has none of those, and no --to or --out.
limits src/main.stet
  may connect to $--to
  may listen on $--listen
  may read $BACKUP_SENT, $1
  may edit $--data, $--out, config
