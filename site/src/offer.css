.offer { border-color: #7a1a16; background: #a8261f; color: #fff6dc }
