.register { width: min(760px, 94vw); max-width: none; height: 88dvh }
