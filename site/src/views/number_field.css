.number { width: 3.2rem; min-height: 1.8rem; padding: 0; text-align: center }
