.commentary { display: grid; align-content: start; gap: 0.5rem; outline: none; }

.said { padding-left: 0.6rem; border-left: 4px solid var(--lane); line-height: 1.3; }
.you { --lane: var(--berry); }
.friend { --lane: #4f9139; }
.bird { --lane: #3d7fc1; }
.tip { --lane: #1c5a99; border-left-style: dashed; color: var(--lane); }
