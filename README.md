# Where Would This Number Ring

`wherering` follows a range of telephone numbers through a network's routing tables.
