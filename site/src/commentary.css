#commentary { display: grid; gap: 0.7rem; }

.said { padding-left: 0.6rem; border-left: 4px solid var(--player); line-height: 1.3; }
.tip { border-left: 4px dashed; color: #1c5a99; }

@media (max-width: 46rem), (max-height: 28rem) {
  #commentary { gap: 0.25rem; font-size: 0.78rem; }
  .said { padding-left: 0.4rem; line-height: 1.25; }
}
