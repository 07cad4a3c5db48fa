# thinair
Buttons in thin air: turns tracked fingertips into presses on floating panels, and pinches on distant ones.
