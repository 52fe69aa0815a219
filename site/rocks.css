/* Each rock has a color and a pattern, much as on a printed log. */
.rock {
  background-color: var(--rock);
  print-color-adjust: exact;
}

.rock-alluvium { --rock: #f4e7b2; background-image: url(./patterns/gravel.svg) }
.rock-sandstone { --rock: #f0d078; background-image: url(./patterns/dots.svg) }
.rock-siltstone { --rock: #a9b79a; background-image: url(./patterns/dots-and-dashes.svg) }
.rock-mudstone { --rock: #b4c9cf; background-image: url(./patterns/dashes.svg) }
.rock-conglomerate { --rock: #dfb077; background-image: url(./patterns/cobbles.svg) }
.rock-limestone { --rock: #a9cdee; background-image: url(./patterns/bricks.svg) }
.rock-tuff { --rock: #d6c6e6; background-image: url(./patterns/shards.svg) }
.rock-ignimbrite { --rock: #f3c79e; background-image: url(./patterns/lenses.svg) }
.rock-breccia { --rock: #c9a184; background-image: url(./patterns/triangles.svg) }
.rock-hyaloclastite { --rock: #c7b566; background-image: url(./patterns/triangles.svg) }
.rock-basalt { --rock: #929bb8; background-image: url(./patterns/vees.svg) }
.rock-andesite { --rock: #9cc7a6; background-image: url(./patterns/vees.svg) }
.rock-dacite { --rock: #dcaac4; background-image: url(./patterns/vees.svg) }
.rock-rhyolite { --rock: #f0aaa6; background-image: url(./patterns/ticks.svg) }
.rock-intrusive { --rock: #df8f86; background-image: url(./patterns/crosses.svg) }
.rock-greywacke { --rock: #aaa7a2; background-image: url(./patterns/dots-and-dashes.svg) }
.rock-metamorphic { --rock: #a99bc4; background-image: url(./patterns/waves.svg) }
.rock-other { --rock: #ddd6c8 }
.rock-no_returns { --rock: #ffffff }

.swatch {
  flex: none;
  width: 1.75rem;
  height: 1.75rem;
  border: 1px solid #0004;
  border-radius: 4px;
}
