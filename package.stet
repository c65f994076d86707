stet 55 sha384:26ddffcae810c9e652173bd82c143449b901fbec22662ef3d37be99e9c436ea6b13803723d2f2c6d0cbd96cded67af8a

// All that this program may access. If its code needs more, stet check says what to add.
limits src/main.stet
  may edit $XDG_STATE_HOME/one-clean-plate, $HOME/.local/state/one-clean-plate
  may run nothing
  only src/room may use src/traces.Traces.touch
  only src/room may use src/traces.Traces.wash
  only src/chef, src/glow may use src/traces.Traces.trail
  only src/kitchen may use src/chef.inspect
  only src/kitchen may use src/room.Room.wash_plate
  only src/app may use src/kitchen.Kitchen.remake
  only src/app may use src/kitchen.Kitchen.take_next_order
  only src/app may use src/record_book.RecordBook.submit
  only src/record_book, test/run may use files
