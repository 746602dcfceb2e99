// The chart's constellations, each with its picture ready to paint.
import ../rules/artwork { Artwork }
import ../rules/atlas { Constellation }
import ./saving

pub data Entry { constellation: Constellation, artwork: Artwork }

pub live entries = saving.chart.constellations.map(constellation => Entry {
  constellation,
  artwork: Artwork(constellation.figure, constellation.stars),
})
