#commentary { display: grid; gap: 0.7rem; }

.said { padding-left: 0.6rem; border-left: 4px solid var(--lane); line-height: 1.3; }
.you { --lane: var(--berry); }
.friend { --lane: #4f9139; }
.bird { --lane: #3d7fc1; }
.tip { --lane: #1c5a99; border-left-style: dashed; color: var(--lane); }

@media (max-width: 46rem), (max-height: 28rem) {
  #commentary { gap: 0.25rem; font-size: 0.78rem; }
  .said { padding-left: 0.4rem; line-height: 1.25; }
}
