‚ù\X$30cb5d4c-1c1c-481a-9a37-62f7220c8db7ÀøË