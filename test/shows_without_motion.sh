#!/bin/sh
# A player who asks for less motion gets no animations, so no style may hide something until one
# shows it. The gleam on new tiles is let off, since it's only an ornament.
if grep -nE 'opacity: 0[^.]|visibility: hidden' site/style.css site/src/*.css |
  grep -vE '@keyframes|\.gleam'
then
  echo "Without animations, these rules hide their elements for good."
  exit 1
fi
