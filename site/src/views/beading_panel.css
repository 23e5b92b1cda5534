/* Each row has a line for her place. */
.beading { --row-height: 80px }
