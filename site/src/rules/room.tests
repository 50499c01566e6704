import ./pictures { room_of }

expect room_of("#### ####").area() == 8
expect room_of("..... .#### .####") == room_of("#### ####")
expect room_of("#### ###.") fails Flaw.too_small
expect room_of("") fails Flaw.too_small
expect room_of("##.. ##.. ..## ..##") fails Flaw.in_pieces
expect room_of("### #.# ###").area() == 8
