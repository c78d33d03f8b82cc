# Each babadua sits beside the middle of its neighbor's motif, which makes a checkerboard.
unit cm
length 120
hem 2

pattern gold
  block babadua 10
  block nkyimkyim 20

pattern green
  block babadua 10
  block adwen 20 adjustable 18 to 24

strips gold green gold green gold

align gold babadua middle with green adwen middle
